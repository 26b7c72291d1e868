// Small things that several screens draw.
import locale
import time { Date }
import ../../share/phone { Phone }
import ../../share/registration { Registration }
import ../../src/complaints { Details }

pub fn day_text(day: Date) -> Text { locale.date(day) }

pub fn rupees(amount: Int) -> Text { locale.money(amount, "INR", decimals: 0) }

pub view Plate(truck: Registration) { <span class="plate">{truck.plate}</span> }

pub view PhoneLink(phone: Phone) {
  <a class="phone" href="tel:+91{phone.digits}">{phone.spaced()}</a>
}

pub view DetailsText(details: Details, settled_on: Date?) {
  <p class="facts">
    <Plate truck={details.truck}/>
    <span>{day_text(details.happened_on)}</span>
    <span>{details.route}</span>
    if details.amount is some(amount) { <strong>{rupees(amount)}</strong> }
    if settled_on is some(day) { <span class="badge success">"Settled {day_text(day)}"</span> }
  </p>
  <p class="story">{details.story}</p>
}

// An input and its label. If what's typed is refused, Stet puts the reason after the label, inside
// the div.
pub view Field(label: Str, hint: Str = "", ...input) {
  <div>
    <label>{label} <input .../></label>
    if not hint.is_empty() { <small class="muted">{hint}</small> }
  </div>
}
