// The band that's being worked on, seen close up.
import icons { Icon }
import ../charts/close_up { CloseUp }
import ../charts/incomes_chart { IncomesChart }
import ../rules/band { Band }
import ../rules/curve { Curve }
import ../rules/poverty { fewest_poor, most_poor }
import ../rules/shape { Shape, can_bend }
import ../rules/survey { Survey }
import ../sheet/limits { accepted_limits_text }
import ../work/band_focus
import ../work/changes
import ../work/figures
import ../work/saved
import ../work/typing

pub view BandPanel(shown: Curve) {
  live bands = shown.survey.bands
  live at = band_focus.among(shown.assumed)
  live widest = @bands[@at]
  live limits = accepted_limits_text(saved.typed, shown.survey, @at)
  live poorer = @bands[..@at].find_last_where(it => it.households > 0)
  live richer =
    @bands[@at + 1..].find_where(it => it.households > 0).map(skipped => @at + 1 + skipped)

  <section class="panel" id="band">
    <header>
      <h2>"Band {@at + 1} " <small class="muted">{@limits}</small></h2>
      <div class="row" on.mouseup={typing.save_beside(@at)}>
        // With a key, a press can't end on another band's button if her typing empties this band.
        <div key={@at} class="segmented" role="group" aria-label="This band’s shape">
          <Preset at={@at} preset={:even} label="Even"/>
          <Preset at={@at} preset={:smooth} label="Smooth"/>
          <Preset at={@at} preset={:split} label="Split"/>
        </div>
        <Step to={@poorer} aria-label="Poorer band"><Icon name={icons.chevron_left}/></Step>
        <Step to={@richer} aria-label="Richer band"><Icon name={icons.chevron_right}/></Step>
      </div>
    </header>
    <CloseUp shown={shown} at={@at}/>
    <IncomesChart shown={shown} at={@at} is_open={is_open(shown.survey, @at)}/>
    <p class="hint">{hint(@widest, shown.assumed[@at])}</p>
  </section>
}

view Preset(at: Int, preset: Shape, label: Str) {
  <button aria-pressed={figures.shapes.get(at) == preset} on.click={changes.reshape(at, preset)}>
    {label}
  </button>
}

view Step(to: Int?, children: view(), ...button) {
  <button
    class="icon ghost small"
    disabled={to is none}
    on.click={if to is some(at) { band_focus.move_to(at) }}
    ...
  >
    children()
  </button>
}

// Whether neither a limit nor a richer household is above the band.
fn is_open(survey: Survey, at: Int) -> Bool {
  if at + 1 == survey.bands.size { return saved.typed.rows[at].under.is_blank() }
  survey.is_unknown_after(at) and survey.bands[at + 1].households == 0 and is_open(survey, at + 1)
}

fn hint(widest: Band, assumed: Band) -> Text {
  if not can_bend(widest) {
    return "This band’s figures leave its curve no room to move."
  }

  if not can_bend(assumed) {
    return "An assumed cut-off leaves this band’s curve no room to move."
  }

  line = figures.poverty_line
    else return "Drag the curve, or tab to its handle and use the arrow keys, with Shift for small steps."
  (fewest, most) = (fewest_poor(widest, line), most_poor(widest, line))
  if most == 0 {
    return "Nobody in this band is poor, so its shape doesn’t move the poverty count."
  }

  if fewest == widest.households {
    return "All of this band is poor, so its shape doesn’t move the poverty count."
  }

  "From {fewest.with_commas()} to {most.with_commas()} of its {widest.households.with_commas()} households could be under the poverty line."
}
