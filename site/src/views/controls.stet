import widgets/tabs
import ./baths_panel { BathsPanel }

table Topic | label: Str {
  baths     | "Dye baths"
}

pub view Controls() {
  var topic = Topic.baths

  <aside class="controls" aria-label="Design">
    <tabs.Tabs
      id="topics"
      aria-label="What to change"
      items={Topic.all}
      selected={@topic}
      on.select={@topic = value}
    >
      view label(item) { {item.label} }
    </tabs.Tabs>
    <tabs.Panel id="topics">
      match @topic {
        :baths => <BathsPanel/>
      }
    </tabs.Panel>
  </aside>
}
