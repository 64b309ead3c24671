// The whole curve, with buttons that shape every band at once.
import ../charts/lorenz_chart { LorenzChart }
import ../rules/curve { Curve }
import ../rules/shape { Shape }
import ../rules/survey { Survey }
import ../work/changes
import ../work/figures
import ../work/saved

pub view Overview(shown: Curve) {
  <section class="panel overview">
    <header>
      <h2>
        if saved.typed.title.is_blank() { "Lorenz curve" } else { {saved.typed.title} }
      </h2>
      <div class="segmented" role="group" aria-label="The whole curve’s shape">
        <Preset survey={shown.survey} preset={:even} label="Lowest Gini"/>
        <Preset survey={shown.survey} preset={:smooth} label="All smooth"/>
        <Preset survey={shown.survey} preset={:split} label="Highest Gini"/>
      </div>
    </header>
    <LorenzChart shown={shown}/>
  </section>
}

view Preset(survey: Survey, preset: Shape, label: Str) {
  live shaped = saved.typed.all_shaped(preset, survey.unknown_cut_offs())

  <button
    aria-pressed={
      figures.shapes.all(it => it == preset)
        and figures.placings == @shaped.rows.map(row => row.cut_off)
    }
    on.click={changes.make((edit it) => it = @shaped)}
  >
    {label}
  </button>
}
