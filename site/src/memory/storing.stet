// Stores this tab's map as it changes, once the one that was remembered before may be replaced.
import ../files/saving
import ../state/session
import ./recall
import ./slot

// A map that keeps changing is stored this often.
const interval = 500ms

var changed_at = Clock.now()

task follow_changes {
  run while session.has_work
  restart on session.version

  @changed_at = Clock.now()
  keep_up()
}

action keep_up() {
  skip if running

  await until recall.standing == :replaceable
  while slot.is_behind {
    await slot.store(saving.snapshot(), @changed_at)
    await sleep(interval)
  }
}
