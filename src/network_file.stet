// Reads a network from the JSON file that staff write.
import json { Json }
import unicode
import ./amounts { Amount, Percent, Rank, max_money }
import ./network { Asset, Debt, Institution, Network, outside_name }

data DebtEntry {
  debtor: Text,
  creditor: Text? = none,
  amount: Amount,
  rank: Rank = 1,
  percent_due: Percent = 100,
}

data NetworkFile is Json {
  own_bank: Text,
  asset: Asset,
  institutions: List<Institution>,
  debts: List<DebtEntry>,
}

pub data Invalid { message: Text }

// Unknown fields are refused, since a misspelled "creditor" would send a debt outside the network.
pub fn parse(source: [u8]) -> Network {
  file = json.decode_strict<NetworkFile>(source) catch e { fail Invalid { message: describe(e) } }
  file.network()
}

fn NetworkFile.network(self) -> Network {
  // The network has the file's institutions, and each of its debts, between those that it names.
  claim if succeeds {
    result.asset == @asset
      and result.institutions == @institutions
      and is_named(@institutions, result.own_bank, @own_bank)
      and result.debts.size == @debts.size
      and every index, entry in @debts { entry.describes(result.debts[index], @institutions) }
  }

  // No institution has the name that the report gives to outside creditors.
  claim if succeeds {
    every who in 0..@institutions.size { not is_named(result.institutions, who, outside_name) }
  }

  names = Names.of(@institutions)
  own_bank = names.position(@own_bank, "own_bank")
  var debts = List<Debt>()
  for index, entry in @debts {
    invariant debts.size == index
    invariant every done in 0..index { @debts[done].describes(debts[done], @institutions) }

    debts.push(names.resolve(entry, "debts[{index}]"))
  }

  Network(@asset, @institutions, debts, own_bank) catch too_large {
    fail Invalid { message: "{too_large.what} more than {max_money.with_commas()}" }
  }
}

fn describe(error: json.Error) -> Text {
  if error.path.is_empty() { "{error.reason}" } else { "{error.path}: {error.reason}" }
}

// Each institution's position, by the key of its name.
type Names { positions: Map<Text, Size> }

fn Names.of(institutions: [Institution]) -> Names {
  claim if succeeds {
    every key, position in result.positions {
      position < institutions.size and unicode.name_key(institutions[position].name) == key
    }
  }

  reserved = unicode.name_key(outside_name)
  var positions = Map<Text, Size>()
  for position, institution in institutions {
    field = "institutions[{position}].name"
    key = unicode.name_key(institution.name)
    if institution.name.chars.all(c => is_invisible(c)) {
      fail Invalid { message: "{field}: can't be blank" }
    }

    if institution.name.chars.any(c => c.is_unsafe_to_print()) {
      fail Invalid { message: "{field}: can't have control characters" }
    }

    if key == reserved {
      name = json.quote(institution.name)
      fail Invalid { message: "{field}: {name} is reserved for creditors outside the network" }
    }

    if positions.has(key) {
      fail Invalid { message: "{field}: {json.quote(institution.name)} is listed twice" }
    }

    positions[key] = position
  }

  Names { positions }
}

// A control character has no width either, but gets its own message.
fn is_invisible(c: Char) -> Bool {
  c.is_space()
    or unicode.is_default_ignorable(c)
    or (unicode.char_width(c) == 0 and unicode.category(c) is not :control)
}

fn Names.position(self, name: Str, field: Str) -> Size {
  @positions.get(unicode.name_key(name))
    else fail Invalid { message: "{field}: no institution is named {json.quote(name)}" }
}

fn Names.resolve(self, entry: DebtEntry, field: Str) -> Debt {
  debtor = @position(entry.debtor, "{field}.debtor")
  creditor: Size? = if entry.creditor is some(name) {
    @position(name, "{field}.creditor")
  } else {
    none
  }

  if creditor == debtor {
    fail Invalid { message: "{field}: an institution can't owe itself" }
  }

  Debt { debtor, creditor, amount: entry.amount, rank: entry.rank, percent_due: entry.percent_due }
}

spec fn DebtEntry.describes(self, debt: Debt, institutions: [Institution]) -> Bool {
  debt.amount == @amount
    and debt.rank == @rank
    and debt.percent_due == @percent_due
    and is_named(institutions, debt.debtor, @debtor)
    and if @creditor is some(name) {
      debt.creditor is some(creditor) and is_named(institutions, creditor, name)
    } else {
      debt.creditor is none
    }
}

spec fn is_named(institutions: [Institution], position: Int, name: Str) -> Bool {
  institutions.get(position) is some(found)
    and unicode.name_key(found.name) == unicode.name_key(name)
}
