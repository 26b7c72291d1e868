// A warning, as every member sees it.
import icons { Icon }
import ../../src/warnings { Published }
import ./parts { PhoneLink, day_text }

pub view WarningCard(warning: Published) {
  <article class="card stack published" class.lifted={warning.is_lifted}>
    <header class="card-top">
      <hgroup>
        <h2>{warning.broker.name}</h2>
        <p>"{warning.broker.town} · " <PhoneLink phone={warning.broker.phone}/></p>
      </hgroup>
      <span class="badge" class.danger={not warning.is_lifted}>
        <Icon name={if warning.is_lifted { icons.check } else { icons.triangle_alert }}/>
        {warning.heading.label}
      </span>
    </header>
    <p class="story">{warning.message}</p>
    <footer class="card-foot">
      <p class="muted">
        "Reported by {warning.owner_count} owners · "
        if warning.is_lifted { "Lifted" } else { "Published" }
        " {day_text(warning.dated)}"
      </p>
    </footer>
  </article>
}
