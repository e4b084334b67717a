// The controls for what the poster says and shows.
import ./look { Look }

pub var look = Look {}

pub view Dressing() {
  <section class="dressing" aria-label="Poster">
    <div class="row">
      <label><input type="checkbox" checked={edit @look.shows_channels}/>"Old channels"</label>
      <label><input type="checkbox" checked={edit @look.shows_stranded}/>"Stranded land"</label>
    </div>
  </section>
}
