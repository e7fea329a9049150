// The one way that the report reaches standard output.
import io
import ./printable { Printable }

pub data OutputLost { cause: io.Error }

pub fn print(output: Printable) {
  io.write_stdout(output.text) catch cause { fail OutputLost { cause } }
}
