// Has the browser ask before someone leaves a map that it doesn't remember.
import router

import ./slot

task guard_work {
  run while slot.lacks_this_map

  await router.ask_before_leaving("Leave, and lose this map?")
}
