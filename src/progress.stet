// All that's reported of one look.
import ./interruptions
import ./loops { LoopItem }
import ./processes { ProcessId }
import ./procfs
import ./tracker { Activity, Tracker }

pub data Progress {
  activities: List<Activity>,
  items: List<List<LoopItem>>,  // for each activity
  resumed: List<Size>,          // what the script may go on with, after a trap or a stop
  uptime: Duration,             // the machine's, at the time of the look
  is_shell_stopped: Bool = false,
  oldest_copy: ProcessId? = none,  // of the script
}

// `activities` are from the tracker's latest look.
pub fn Progress.of(
  tracker: Tracker,
  take activities: List<Activity>,
  oldest_copy: ProcessId? = none,
) -> Progress {
  items = activities.map(activity => loops.items_of(tracker, activity))
  resumed = interruptions.resumed(tracker, activities)
  is_shell_stopped = tracker.latest_look().shell().is_stopped
  Progress { activities, items, resumed, uptime: procfs.uptime(), is_shell_stopped, oldest_copy }
}
