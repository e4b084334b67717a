// The controls for what the poster says and shows.
import ../poster/look { Look, longest_name }

pub var look = Look {}

pub fn set_look(chosen: Look) { @look = chosen }

pub view Dressing() {
  <section class="dressing" aria-label="Poster">
    <div class="names">
      <label>"River" <input maxlength={longest_name} value={edit @look.river}/></label>
      <label>"Left bank" <input maxlength={longest_name} value={edit @look.left_bank}/></label>
      <label>"Right bank" <input maxlength={longest_name} value={edit @look.right_bank}/></label>
    </div>
    <div class="row">
      <label><input type="checkbox" checked={edit @look.shows_channels}/>"Old channels"</label>
      <label><input type="checkbox" checked={edit @look.shows_stranded}/>"Stranded land"</label>
    </div>
  </section>
}
