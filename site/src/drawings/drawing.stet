// The drawing that goes with each question.
import ../questions { Question }
import ./dangers
import ./garage
import ./meter

pub view Drawing(question: Question) {
  <svg viewBox="0 0 480 300" role="img" aria-label="Drawing: {question.subject}">
    match question {
      :first_check | :garage_check => <dangers.Dangers/>
      :solar_label => <meter.SolarLabel/>
      :gateway => <meter.Gateway/>
      :outage_warning => <meter.OutageWarning/>
      :battery_box => <meter.BatteryBox/>
      :second_meter => <meter.SecondMeter/>
      :roof_panels => <meter.RoofPanels/>
      :shared_box => <garage.SharedBox/>
      :two_inverters => <garage.TwoInverters/>
      :backup_light => <garage.BackupLight/>
      :essentials_panel => <garage.EssentialsPanel/>
      :solar_pipe => <garage.PipeFromCeiling/>
      :hybrid_badge => <garage.HybridBadge/>
    }
  </svg>
}
