// Small things that several screens draw.
import ../../share/phone { Phone }
import ../../share/registration { Registration }

pub view Plate(truck: Registration) { <span class="plate">{truck.plate}</span> }

pub view PhoneLink(phone: Phone) {
  <a class="phone" href="tel:+91{phone.digits}">{phone.spaced()}</a>
}
