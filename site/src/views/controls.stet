import widgets/tabs
import ./baths_panel { BathsPanel }
import ./stripes_panel { StripesPanel }
import ./warp_panel { WarpPanel }

table Topic | label: Str {
  stripes   | "Motifs"
  baths     | "Dye baths"
  warp      | "Mirror & size"
}

pub view Controls() {
  var topic = Topic.stripes

  <aside class="controls" aria-label="Design">
    <tabs.Tabs
      id="topics"
      aria-label="What to change"
      items={Topic.all}
      selected={@topic}
      on.select={@topic = value}
    >
      view label(item) { {item.label} }
    </tabs.Tabs>
    <tabs.Panel id="topics">
      match @topic {
        :stripes => <StripesPanel/>
        :baths => <BathsPanel/>
        :warp => <WarpPanel/>
      }
    </tabs.Panel>
  </aside>
}
