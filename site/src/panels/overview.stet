// The whole curve, with buttons that shape every band at once.
import ../charts/lorenz_chart { LorenzChart }
import ../rules/curve { Curve }
import ../rules/shape { Shape }
import ../work

pub view Overview(shown: Curve) {
  <section class="panel overview">
    <header>
      <h2>
        if work.typed.title.is_blank() { "Lorenz curve" } else { {work.typed.title} }
      </h2>
      <div class="segmented" role="group" aria-label="The whole curve’s shape">
        <Preset preset={:even} label="Lowest Gini"/>
        <Preset preset={:smooth} label="All smooth"/>
        <Preset preset={:split} label="Highest Gini"/>
      </div>
    </header>
    <LorenzChart shown={shown}/>
  </section>
}

view Preset(preset: Shape, label: Str) {
  <button
    aria-pressed={work.shapes.all(it => it == preset)}
    on.click={work.change((edit it) => for edit row in it.rows { row.shape = preset })}
  >
    {label}
  </button>
}
