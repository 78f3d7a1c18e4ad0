// Reads the shoppers that were saved when times were kept to the microsecond.
part of shopper

data FirstExposureV1 { design: Design, at: Moment, arrived: Moment }
type ExposureV1 = unexposed | saw_one(FirstExposureV1) | saw_both
data ShopperV1 { exposure: ExposureV1 = :unexposed, orders: List<Moment> = [] }

pub ShopperV1 is store.Row

fn from_version_1(saved: ShopperV1) -> Shopper {
  exposure: Exposure = match saved.exposure {
    :unexposed => :unexposed
    :saw_one(FirstExposureV1 { design, at, arrived }) =>
      :saw_one(FirstExposure { design, at: Timestamp.of(at), arrived })
    :saw_both => :saw_both
  }

  Shopper { exposure, orders: saved.orders.map(order => Timestamp.of(order)) }
}
