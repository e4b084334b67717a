// Gets a saved map on to the page, whether it's one that's opened or the one that's remembered.
import ../poster/look { Look }
import ../river/survey { Survey }
import ../state/hand
import ../state/session
import ../state/shown_names { Placer }
import ../turn { Turn }
import ./map_file { Refusal }
import ./record { Record }
import ./replay { Failure }

pub type Loaded { survey: Survey, look: Look, placer: Placer }

// Plays a map's years again, while the page goes on answering.
pub fn load(saved: Record) -> Loaded {
  // The names' places follow from every year, so they're worked out as the years come in, a few
  // at a time.
  var placer = Placer()
  survey = await replay.bring_back(saved, so_far => {
    _ = placer.catch_up(so_far, saved.look, Turn.endless())
  })

  Loaded { survey, look: saved.look, placer }
}

pub fn show(take map: Loaded, is_new_step: Bool) {
  Loaded { survey, look, placer } = take map
  hand.abandon()
  session.open(survey, look, is_new_step)
  shown_names.take_over(placer)
}

pub table fault_in(refusal: Refusal) -> Str {
  :not_a_map => "It isn't a map's file."
  :damaged   => "The map is damaged, or part of it is missing."
}

pub table cause_of(failure: Failure) -> Str {
  :would_differ => "The map wouldn't come back exactly as it was saved."
  :no_worker    => "Part of this page didn't load. Check your connection, and try again."
}
