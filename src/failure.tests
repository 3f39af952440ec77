import ./bundles { Right }
import ./issued { Slot }
import ./layout { Address, Place }
import ./parse { parse }

const sample = parse("""
  card 1 sector 2 blocks 1 byte
  station scale
  station lab
  field weight 4 bits write scale
  field sacks 3 bits write scale
  field day 6 bits write scale
  field photo 9 bits
  field tare 1 bit write scale
  field grade 1 bit read scale write lab
  field crop 3 bits write scale
  field moisture 1 bit write lab
  together weight sacks
  together tare grade
  transaction weigh at scale taps 1 write weight tare
  """)

fn scale_clash(needed_for: FieldId, denied_for: FieldId) -> Obstacle {
  :clash(Clash { right: Right { station: 0, action: :write }, needed_for, denied_for })
}

fn good_answer() -> NoLayout {
  NoLayout {
    unplaced: [
      Unplaced { fields: [3], bits: 9, obstacle: :wider_than_block },
      Unplaced { fields: [4, 5], bits: 2, obstacle: scale_clash(4, 5) },
      Unplaced { fields: [6], bits: 3, obstacle: :no_room },
      Unplaced { fields: [7], bits: 1, obstacle: :no_sector_to_share },
    ],
    sectors: [UsedSector { blocks: [[0, 1], [2]] }],
  }
}

expect good_answer().passes_check(sample)

type ListFault =
  | not_named
  | named_twice
  | split_group
  | extra_sector
  | extra_block
  | overfull_block
  | denied_access

test "the check refuses a list if the other fields aren't shown to fit" {
  var answer = good_answer()
  match each(ListFault.all) {
    :not_named => _ = answer.unplaced.remove(0)
    :named_twice => answer.unplaced.push(answer.unplaced[0])
    :split_group => {
      answer.sectors[0].blocks = [[0], [1, 6]]
      answer.unplaced[2] = Unplaced { fields: [2], bits: 6, obstacle: :no_room }
    }
    :extra_sector => answer.sectors.push(UsedSector { blocks: [answer.unplaced.remove(3).fields] })
    :extra_block => answer.sectors[0].blocks.push(answer.unplaced.remove(2).fields)
    :overfull_block => answer.sectors[0].blocks[1].extend(answer.unplaced.remove(2).fields)
    :denied_access => answer.sectors[0].blocks[1].extend(answer.unplaced.remove(3).fields)
  }

  expect not answer.passes_check(sample)
}

type ReasonFault =
  | wrong_size
  | not_tied
  | not_too_wide
  | right_not_needed
  | right_not_denied
  | clash_with_outsider
  | could_share
  | could_not_share

test "the check refuses a reason that isn't true of the fields" {
  var answer = good_answer()
  edit entries = answer.unplaced
  match each(ReasonFault.all) {
    :wrong_size => entries[0].bits = 10
    :not_tied => {
      _ = entries.remove(3)
      entries[0] = Unplaced { fields: [3, 7], bits: 10, obstacle: :wider_than_block }
    }
    :not_too_wide => entries[2].obstacle = :wider_than_block
    :right_not_needed => entries[1].obstacle = scale_clash(5, 5)
    :right_not_denied => entries[1].obstacle = scale_clash(4, 4)
    :clash_with_outsider => entries[1].obstacle = scale_clash(4, 7)
    :could_share => entries[2].obstacle = :no_sector_to_share
    :could_not_share => entries[3].obstacle = :no_room
  }

  expect not answer.passes_check(sample)
}

test "the check refuses a reason if the card has a free sector, a free block or just enough bits" {
  var roomier = copy sample
  match each(0..3) {
    0 => roomier.card.sectors = 2
    1 => roomier.card.blocks_per_sector = 3
    else => roomier.fields[2].bits = 5
  }

  expect not good_answer().passes_check(roomier)
}

fn NoLayout.keep(edit self, id: FieldId, sector: Size, block: Size, first_bit: Size) {
  place = Place { address: Address { sector, block }, first_bit }
  @kept[id] = Slot { place, bits: sample.fields[id].bits }
}

test "a gap before a kept field isn't room" {
  var roomier = copy sample, answer = good_answer()
  roomier.card.block_bytes = 2
  roomier.fields[3].bits = 17
  answer.unplaced[0].bits = 17
  answer.keep(0, 0, 0, 7)
  answer.keep(2, 0, 1, 7)
  expect not answer.passes_check(roomier)
  answer.keep(2, 0, 1, 8)
  expect answer.passes_check(roomier)
}

type KeptFault = named | split_block | merged_blocks | merged_sectors | new_field_in_gap

test "the check refuses a card that doesn't leave the kept fields as they were" {
  var answer = good_answer()
  answer.keep(0, 0, 1, 1)
  answer.keep(2, 0, 0, 0)
  expect answer.passes_check(sample)
  match each(KeptFault.all) {
    :named => answer.keep(6, 0, 2, 0)
    :split_block => answer.keep(2, 0, 1, 0)
    :merged_blocks => answer.keep(1, 0, 2, 0)
    :merged_sectors => answer.keep(2, 1, 0, 0)
    :new_field_in_gap => answer.keep(0, 0, 1, 3)
  }

  expect not answer.passes_check(sample)
}
