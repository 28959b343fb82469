import widgets/toasts
import widgets/tooltips
import ./views/chart_view { ChartView }
import ./views/cloth_view { ClothView }
import ./views/controls { Controls }
import ./views/flags { Flags }

view Page() {
  <div class="page">
    <header class="masthead">
      <hgroup>
        <h1>"Tied Before It's Woven"</h1>
        <p>"Design an ikat, then tie and dye its threads before they reach the loom."</p>
      </hgroup>
    </header>
    <main>
      <Controls/>
      <div class="stage">
        <Flags/>
        <div class="bench"><ClothView/><ChartView/></div>
      </div>
    </main>
    <toasts.ToastList/>
    <tooltips.Tooltips/>
  </div>
}
