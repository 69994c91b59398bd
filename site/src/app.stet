import widgets/dialog
import widgets/toasts
import ./copier { BrowserCopier, Copier }
import ./current
import ./gauges { Gauges, RivalGauge }
import ./helm { Helm }
import ./lesson { Lesson }
import ./logbook_dialog { LogbookButton, LogbookDialog }
import ./race
import ./screen
import ./sound { MuteButton }
import ./stage { Stage }
import ./summary { KeptSummary, Summary }
import ./word_form

with Copier = BrowserCopier {}

live takes_keys = screen.showing is :steering and not race.start.running

view Page() {
  <main class="dark" on.keydown={if @takes_keys { word_form.take_stray_key(event) }}>
    match screen.showing {
      :steering | :logbook(:canyon) => <Steering/>
      :ribbon | :logbook(:ribbon) => <Summary/>
      :kept_ribbon(kept) => <KeptSummary kept={kept}/>
    }
    if screen.showing is :logbook(_) { <LogbookDialog/> }
    <dialog.ConfirmDialog/>
    <toasts.ToastList/>
  </main>
}

view Steering() {
  <div class="sea" class.racing={current.rival is not none}>
    <Stage key={current.dive.canyon.number}/>
    <div id="readings">
      <Masthead/>
      if current.rival is some(rival) { <RivalGauge rival={rival}/> }
    </div>
  </div>
  if current.dive.strokes.is_empty() { <Lesson/> }
  <Helm/>
}

view Masthead() {
  <header>
    <hgroup>
      <h1><span class="fin-left">"Left Fin, "</span><span class="fin-right">"Right Fin"</span></h1>
      <p>"Canyon {current.dive.canyon.number}"</p>
    </hgroup>
    <Gauges/>
    <div class="buttons"><LogbookButton/><MuteButton/></div>
  </header>
}
