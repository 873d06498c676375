// The ways in which a household can be made up. Each has six beds, and some may be empty.
import ./traits { Age }

pub const beds_per_household = 6

pub type Role = head | spouse | child | lodger

// Each people has its own custom about which sex heads a family.
pub type SexRule = as_custom | against_custom | either

// Members of a household who have the same `workshop` follow the same trade.
pub data Member { role: Role, age: Age, sex: SexRule, workshop: u8 }

pub data Layout { weight: u8, members: List<Member> }

fn alone(age: Age) -> List<Member> { [Member { role: :head, age, sex: :either, workshop: 0 }] }

fn couple(age: Age, spouse_workshop: u8, spouse_sex: SexRule = :against_custom) -> List<Member> {
  [
    Member { role: :head, age, sex: :as_custom, workshop: 0 },
    Member { role: :spouse, age, sex: spouse_sex, workshop: spouse_workshop },
  ]
}

fn children(workshops: [u8]) -> List<Member> {
  workshops.map(workshop => Member { role: :child, age: :apprentice, sex: :either, workshop })
}

fn lodgers(workshops: [u8]) -> List<Member> {
  workshops.map(workshop => Member { role: :lodger, age: :young, sex: :either, workshop })
}

pub const layouts: List<Layout> = [
  Layout { weight: 4, members: alone(:young) },
  Layout { weight: 5, members: alone(:young) + lodgers([0, 1]) },
  Layout { weight: 10, members: couple(:young, 0) },
  Layout { weight: 12, members: couple(:young, 1) },
  Layout { weight: 2, members: couple(:young, 1, spouse_sex: :either) + lodgers([2]) },
  Layout { weight: 3, members: alone(:middle_aged) },
  Layout { weight: 4, members: alone(:middle_aged) + children([0, 1]) },
  Layout { weight: 4, members: couple(:middle_aged, 1, spouse_sex: :either) },
  Layout { weight: 9, members: couple(:middle_aged, 1) + children([0]) },
  Layout { weight: 8, members: couple(:middle_aged, 0) + children([0, 1]) },
  Layout { weight: 5, members: couple(:middle_aged, 1) + children([1, 2]) + lodgers([0]) },
  Layout { weight: 7, members: couple(:middle_aged, 1) + children([0, 1, 2]) },
  Layout { weight: 4, members: couple(:middle_aged, 0) + children([0, 0, 1, 2]) },
  Layout { weight: 6, members: alone(:elderly) },
  Layout { weight: 6, members: alone(:elderly) + lodgers([0]) },
  Layout { weight: 11, members: couple(:elderly, 1) },
]

// Returns none if that bed of the household is empty.
pub fn member_at(layout: Int, seat: Int) -> Member? { (try layouts.get(layout)).members.get(seat) }

test "every layout has a bed for each member, and its head in the first" {
  for layout in layouts {
    expect layout.members.size <= beds_per_household
    expect layout.members[0].role == :head
    expect layout.members.count(member => member.role == :head) == 1
  }
}

test "apprentices are children of the house, whose parents are old enough" {
  for layout in layouts {
    for member in layout.members {
      expect (member.age == :apprentice) == (member.role == :child)
      if member.role == :child { expect layout.members[0].age == :middle_aged }
    }
  }
}
