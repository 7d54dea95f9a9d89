// The table of parcels, with their owners and areas.
import unicode
import ./change { Number }
import ./parcel { Parcel, Parcels }

// In square millimeters. The shoelace formula gives twice the area, which keeps it whole.
fn doubled_area(parcel: Parcel) -> i128 {
  var sum: i128 = 0
  for index, corner in parcel.corners {
    next = parcel.corners[(index + 1) % parcel.corners.size]
    sum += i128(corner.at.east.units) * next.at.north.units
    sum -= i128(next.at.east.units) * corner.at.north.units
  }

  sum.abs()
}

fn square_meters(doubled: i128) -> Text {
  hundredths = doubled.div_round(20_000, :half_even) else panic("the divisor is positive")
  "{hundredths / 100}.{Int(hundredths % 100).zero_pad(2)}"
}

pub fn area_table(number: Number, parcels: Parcels) -> Text {
  var rows: List<List<Text>> = [["parcel", "owner", "corners", "area (m2)"]], total: i128 = 0
  for name in parcels.keys().sorted() {
    parcel = parcels[name]
    area = doubled_area(parcel)
    total += area
    rows.push([name, parcel.owner, "{parcel.corners.size}", square_meters(area)])
  }

  rows.push(["total at change {number}", "", "", square_meters(total)])
  unicode.format_table(rows, [:left, :left, :right, :right])
}
