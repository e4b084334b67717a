// A few words on what's going on, and the keys.
import widgets/dialog
import widgets/shortcuts

import ./commands

pub view Help(on.close) {
  <dialog.Dialog class="help" aria-label="How it works" on.close={on.close()}>
    <h2>"How it works"</h2>
    <p>
      "Each spring the current wears at the outside of every bend, a little way past its tip, so "
      "bends swell and creep downstream. When a loop's neck gets narrower than the channel, the "
      "river breaks through and leaves a lake."
    </p>
    <p>
      "The border stays where you drew it. Land that the river has put on the far bank from the "
      "rest of its country is hatched."
    </p>
    <p>
      "Slide back to any year and paint some rock, and the river's history starts over from there. "
      "Nothing is kept when you leave, so save the posters that you like."
    </p>
    <shortcuts.Sheet commands={commands.all}/>
    <footer><button class="primary" on.click={on.close()}>"Close"</button></footer>
  </dialog.Dialog>
}
