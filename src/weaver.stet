// What a member says about her own loom and her own pace.

import json { Json }
import ./units { Length, Minutes, Speed }

pub data Weaver is Json {
  max_panel_width_cm: Length,
  warp_threads_per_hour: Speed,
  timed_warp_cm: Length? = none,     // one thread of the warp on which she measured that speed
  setup_minutes_per_panel: Minutes,  // lashing on the warp and tying the heddle
  rows_per_hour: Speed,              // plain weave, across one panel
  seam_cm_per_hour: Speed,
  color_changes_per_hour: Speed? = none,  // cutting and tying as she winds the warp
  // By pattern: the square centimeters that she fills in an hour, on top of the plain weave.
  pattern_cm2_per_hour: Map<Text, Speed> = Map(),
}
