import icons { Icon }
import ../../src/supply { Service }

// Water, heat and support, which has no service, each have the same icon and color on every screen.
pub view ServiceIcon(service: Service?) {
  <span class="service-icon {class_of(service)}">
    match service {
      some(:water) => <Icon name={icons.droplet}/>
      some(:heat) => <Icon name={icons.flame}/>
      none => <Icon name={icons.zap}/>
    }
  </span>
}

pub view ServiceLabel(service: Service?) {
  <span class="service-label"><ServiceIcon service={service}/>{service?.title else "Support"}</span>
}

pub table class_of(service: Service?) -> Literal {
  some(:water) => "water"
  some(:heat)  => "heat"
  none         => "support"
}
