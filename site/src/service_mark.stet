import icons { Icon }
import ../../src/supply { Service }

// Water and heat have the same icon and color on every screen.
pub view ServiceIcon(service: Service) {
  <span class="service-icon {service.name}">
    <Icon name={if service is :water { icons.droplet } else { icons.flame }}/>
  </span>
}

pub view ServiceLabel(service: Service) {
  <span class="service-label"><ServiceIcon service={service}/>{service.title}</span>
}
