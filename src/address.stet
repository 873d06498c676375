// Where someone lives, in words and as a census number.
import ./census { Bed }
import ./empire { Empire }
import ./place_names { part_name }
import ./places { Level, Trail, trail_to }

pub data Address { trail: Trail }

pub fn Address.of(empire: Empire, bed: Bed) -> Address { Address { trail: trail_to(empire, bed) } }

pub fn Address.name(self, empire: Empire, level: Level) -> Text {
  require level != :empire

  part_name(empire, @trail[Int(level) - 1], @trail[Int(level)])
}

// Such as "No. 2 Willow Gate, Rawehako, Pemamiri".
pub fn Address.in_full(self, empire: Empire) -> Text {
  "{@name(empire, :household)} {@name(empire, :street)}, "
    + "{@name(empire, :town)}, {@name(empire, :province)}"
}

// Such as "3.14.27" for the 27th street of the 14th town in the third province.
pub fn Address.number(self) -> Text { @trail[1..].map(place => "{place.number}").join(".") }
