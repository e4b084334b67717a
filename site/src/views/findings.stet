// What the survey has found so far, in words and figures.
import ../geometry/banks { Bank }
import ../river/stranded
import ../state/session
import ./dressing

pub view Lakes() {
  live count = session.survey.river().lakes.size

  // Lakes from later years are listed too, so that there's a way forward again after winding back.
  live recorded = session.survey.river_in(session.survey.latest_year()).lakes

  <section class="lakes" aria-label="Lakes">
    <h2>{@count.with_noun("lake", "lakes")}</h2>
    if @recorded.is_empty() {
      <p class="hint">"A loop becomes a lake when its neck gets narrower than the channel."</p>
    } else {
      <ol>
        for i, lake in @recorded key i {
          <li class.later={i >= @count}>
            <button
              class="plain"
              aria-label="Go to the cutoff of {lake.year}"
              on.click={session.wind_to(lake.year)}
            >
              {lake.year}
            </button>
          </li>
        }
      </ol>
    }
  </section>
}

pub view Stranded() {
  <section class="stranded" aria-label="Stranded land">
    <h2>"Stranded across the river"</h2>
    <dl>
      for owner in Bank.all {
        <div class="owner-{owner.name}">
          <dt>{dressing.look.country(owner)}</dt>
          <dd>{stranded.tally(session.scraps, owner).summary()}</dd>
        </div>
      }
    </dl>
  </section>
}
