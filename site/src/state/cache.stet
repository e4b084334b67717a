// Keeps work on the page's map from one frame to the next, until another map is opened.
//
// Such work goes on from where it was for as long as the map's years are the same. An opened map
// may have just the same years as the last one, which would be slow to tell in every frame. So it
// starts afresh, and so does the map that Undo brings back in its place.
import ./session

pub type Cache<T> { openings: Int = 0, work: T? = none }

pub fn Cache.new<T>() -> Cache<T> { Cache {} }

pub fn Cache.set<T>(edit self, take work: T) {
  @openings = session.openings
  @work = work
}

pub fn Cache.get<T>(self) -> edit T? {
  if @openings == session.openings { @work } else { none }
}
