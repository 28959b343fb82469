// The chart and the worksheet each have these tabs, and both show the same step.
import widgets/tabs
import ../rules/steps { step_title }
import ../studio
import ../viewing
import ./swatches { Swatch }

pub view StepTabs(id: HtmlName) {
  <tabs.Tabs
    id={id}
    aria-label="Steps"
    items={viewing.steps}
    selected={viewing.step}
    on.select={viewing.show_step(value)}
  >
    view label(step) {
      if studio.baths.get(step) is some(dye) { <Swatch color={dye.color}/> }
      {step_title(studio.plan, step)}
    }
  </tabs.Tabs>
}
