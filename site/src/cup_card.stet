// The button that records a cup, and the member's tally.
import icons { Icon }
import locale
import widgets/relative_time { RelativeTime }
import ../../src/cups { Tally }

pub view CupCard(tally: Tally) {
  <section class="wide cup-card">
    <button class="plain cup-button" on.click={await Server.cups.add()}>
      <Icon name={icons.coffee} class="cup-icon"/>
      "I had a cup"
    </button>
    <div class="tally">
      <hgroup>
        <h1 class="cup-count" aria-live="polite">{tally.count.with_noun("cup", "cups")}</h1>
        <p>"{since_text(tally)}. The whole office has had {tally.office_count.with_commas()}."</p>
      </hgroup>
      <TallyMarks count={tally.count}/>
      if tally.newest is some(cup) {
        <p>
          "Last cup: "
          <RelativeTime at={cup.at} is_past={true}/>
          ". "
          <button class="link" on.click={await Server.cups.take_back(cup.id)}>
            "Take it back"
          </button>
        </p>
      } else {
        <p>"Tap once for each cup. Nobody's checking, so be honest."</p>
      }
    </div>
  </section>
}

fn since_text(tally: Tally) -> Text {
  since = tally.since else return "Yours so far"
  "Yours since {locale.moment_date(since, :month_and_day)}"
}

// Marks in groups of five, where the fifth crosses the other four.
view TallyMarks(count: Int) {
  <div class="marks" aria-hidden="true">
    for group in 0..count.ceil_div(5) {
      size = min(5, count - group * 5)
      <svg viewBox="0 0 40 32">
        for i in 0..min(size, 4) {
          <line x1={9 + i * 8} y1="3" x2={8 + i * 8} y2="29" pathLength="1"/>
        }
        if size == 5 { <line x1="2" y1="24" x2="38" y2="8" pathLength="1"/> }
      </svg>
    }
  </div>
}
