// Small pieces that show something about a boat.
import ../../src/state { Standing }

pub view StandingBadge(standing: Standing) {
  match standing {
    :waiting => <span class="badge warning">"Waiting to be admitted"</span>
    :admitted => <span class="badge success">"Admitted"</span>
    :suspended => <span class="badge danger">"Suspended"</span>
  }
}

pub view PhoneLink(phone: Str) {
  if not phone.is_blank() {
    <a href={phone_link(phone)}>{phone}</a>
  }
}

pub fn phone_link(phone: Str) -> Href { "tel:{phone.replace(" ", "")}" }
