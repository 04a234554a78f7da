// A study's results: the fairest prices for every add-on, and a closer look at one of them.
import ../../share/study_terms { Currency }
import ../../src/results { Finding }
import ../../src/studies
import ./add_on_views { KindTile }
import ./explorer { Explorer }
import ./figures { money }
import ./scope_views { NoPrices, ScopePicker, has_segments }
import ./study_layout { StudyLayout }

view ResultsScreen(
  id: Text,
  edit add_on: Text = "",
  edit segment: Text = "",
) at "/studies/{id}/results" in StudyLayout {
  live study = await Server.studies.get(id)
  live found = await Server.results.get(id, @add_on, @segment)

  if @study.stage == :open {
    <p class="muted">
      "These results change as prices come in. Testers can't see them until the study closes."
    </p>
  }
  if has_segments(@found) {
    <ScopePicker results={@found} on.choose={@segment = value}/>
  }
  <div class="findings">
    for finding in @found.findings key finding.add_on.id {
      <FindingCard
        finding={finding}
        currency={@study.details.currency}
        aria-pressed={finding.add_on.id == @found.chosen?.add_on.id}
        on.click={@add_on = finding.add_on.id}
      />
    }
  </div>
  if @found.chosen is some(chosen) {
    <Explorer study={@study} results={@found} finding={chosen}/>
  } else {
    <NoPrices scope={@found.scope} stage={@study.stage}/>
  }
}

view FindingCard(finding: Finding, currency: Currency, ...button) {
  <button class="plain finding" ...>
    <KindTile kind={finding.add_on.details.kind}/>
    <span>
      <b>{finding.add_on.details.name}</b>
      if finding.fairest is some(fairest) {
        <strong>{money(fairest.suggestion(), currency)}</strong>
        <small>
          "Acceptable to {finding.answer_count - fairest.rejections} of {finding.answer_count}"
        </small>
      } else {
        <small>"No prices"</small>
      }
      if finding.pick is some(price) {
        <span class="badge primary">"Picked {money(price.units, currency)}"</span>
      }
    </span>
  </button>
}
