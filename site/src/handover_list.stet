// Each time that a conflict passed to another decider.
import locale
import ../../src/handovers { ShownHandover }

pub view HandoverList(handovers: List<ShownHandover>) {
  <section class="stack handovers">
    <h2>"How it changed hands"</h2>
    <ol class="list">
      for place, handover in handovers key place {
        <li>
          <div>
            "From {handover.from} to {handover.to}"
            <small>"{handover.by} changed the crew on {locale.date_time(handover.at)}"</small>
          </div>
        </li>
      }
    </ol>
  </section>
}
