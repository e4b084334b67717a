// A few words on what's going on, and the keys.
import widgets/dialog
import widgets/shortcuts

import ../shelf/shelf
import ../state/commands

pub view Help(on.close) {
  <dialog.Dialog class="help" aria-label="How it works" on.close={on.close()}>
    // Otherwise Close would take the focus, and a small screen would scroll down to it.
    <h2 tabindex="-1" autofocus>"How it works"</h2>
    <p>
      "Each spring the current wears at the outside of every bend, a little way past its tip, so "
      "bends swell and creep downstream. When a loop's neck gets narrower than the channel, the "
      "river breaks through and leaves a lake."
    </p>
    <p>
      "The border stays where you drew it. Land that the river has put on the far bank from the "
      "rest of its country is hatched."
    </p>
    <p>
      "Slide back to any year and paint some rock, and the river's history starts over from there. "
      "When you draw a new border, the rock stays as it is in the year that's shown. A border "
      "that's drawn through rock cuts a gorge. Surprise me starts on bare land."
    </p>
    <p>
      "Once you've made or opened a map, this browser remembers it, and it's here when you come "
      "back. It remembers just one, the last that was changed in any tab. Keep puts a copy on a "
      "shelf of {shelf.capacity}, under My maps. Both are lost if the browser's data is cleared."
    </p>
    <p>
      "Save map makes a file to keep or to send to a friend. Open map takes one, and so does "
      "dropping it on the page. It comes back with all its years, and Undo returns to the map that "
      "you had. One with hundreds of lakes takes a while, and F8 then goes to Cancel."
    </p>
    <shortcuts.Sheet commands={commands.all}/>
    <footer><button class="primary" on.click={on.close()}>"Close"</button></footer>
  </dialog.Dialog>
}
