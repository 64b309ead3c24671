// The whole curve, with buttons that shape every band at once.
import ../charts/lorenz_chart { LorenzChart }
import ../rules/curve { Curve }
import ../rules/shape { Shape }
import ../rules/survey { Survey }
import ../work

pub view Overview(shown: Curve) {
  <section class="panel overview">
    <header>
      <h2>
        if work.typed.title.is_blank() { "Lorenz curve" } else { {work.typed.title} }
      </h2>
      <div class="segmented" role="group" aria-label="The whole curve’s shape">
        <Preset survey={shown.survey} preset={:even} label="Lowest Gini"/>
        <Preset survey={shown.survey} preset={:smooth} label="All smooth"/>
        <Preset survey={shown.survey} preset={:split} label="Highest Gini"/>
      </div>
    </header>
    <LorenzChart shown={shown}/>
  </section>
}

view Preset(survey: Survey, preset: Shape, label: Str) {
  live shaped = work.typed.all_shaped(preset, survey.unknown_cut_offs())

  <button
    aria-pressed={
      work.shapes.all(it => it == preset) and work.placings == @shaped.rows.map(row => row.cut_off)
    }
    on.click={work.change((edit it) => it = @shaped)}
  >
    {label}
  </button>
}
