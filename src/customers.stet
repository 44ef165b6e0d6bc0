// Who uses the island's electricity, and in what order they're served.
import ./units { Wh }

pub table Customer | title: Str {
  homes            | "Homes"
  dairy            | "Dairy"
  freezer          | "Freezer"
}

// An amount of energy for each customer.
pub data Loads { homes: Wh = 0, dairy: Wh = 0, freezer: Wh = 0 }

pub fn Loads.get(self, customer: Customer) -> Wh {
  match customer {
    :homes => @homes
    :dairy => @dairy
    :freezer => @freezer
  }
}

// Many claims rest on `get`, so it mustn't mix the customers up.
pub proof fn each_customer_has_its_own(loads: Loads) {
  claim loads.get(:homes) == loads.homes
  claim loads.get(:dairy) == loads.dairy
  claim loads.get(:freezer) == loads.freezer
}

pub fn Loads.set(edit self, customer: Customer, amount: Wh) {
  match customer {
    :homes => @homes = amount
    :dairy => @dairy = amount
    :freezer => @freezer = amount
  }
}

pub fn Loads.total(self) -> Wh { @homes + @dairy + @freezer }

pub fn Loads.plus(self, other: Loads) -> Loads {
  Loads {
    homes: @homes + other.homes,
    dairy: @dairy + other.dairy,
    freezer: @freezer + other.freezer,
  }
}

pub fn Loads.minus(self, other: Loads) -> Loads {
  Loads {
    homes: @homes - other.homes,
    dairy: @dairy - other.dairy,
    freezer: @freezer - other.freezer,
  }
}

// The last is the first to be cut.
pub data Priorities {
  first: Customer = :homes,
  second: Customer = :dairy,
  last: Customer = :freezer,
} where first != second and first != last and second != last

pub fn Priorities.in_order(self) -> [Customer; 3] { [@first, @second, @last] }

pub fn priorities_text(priorities: Priorities) -> Text {
  priorities.in_order().map(customer => customer.name).join(", ")
}

// Returns 1 for the highest priority, and 3 for the lowest.
pub fn Priorities.rank(self, customer: Customer) -> Int {
  if customer == @first { 1 } else if customer == @second { 2 } else { 3 }
}
