// One value for each service.
import ./parcels { Service }

pub data ByService<T> { express: T, standard: T, economy: T }

pub fn ByService.of(self, service: Service) -> read T {
  match service {
    :express => @express
    :standard => @standard
    :economy => @economy
  }
}

pub fn by_service<T, E>(f: fn(Service) -> T fails E) -> ByService<T> {
  ByService { express: f(:express), standard: f(:standard), economy: f(:economy) }
}
