import ./bundles { Right }
import ./parse { parse }

const sample = parse("""
  card 1 sector 2 blocks 1 byte
  station scale
  station lab
  field weight 4 bits write scale
  field sacks 3 bits write scale
  field day 6 bits write scale
  field photo 9 bits
  field tare 1 bit write scale
  field grade 1 bit read scale write lab
  field crop 3 bits write scale
  field moisture 1 bit write lab
  together weight sacks
  together tare grade
  transaction weigh at scale taps 1 write weight tare
  """)

fn good_answer() -> NoLayout {
  clash = Clash { right: Right { station: 0, action: :write }, needed_for: 4, denied_for: 5 }
  NoLayout {
    unplaced: [
      Unplaced { fields: [3], bits: 9, obstacle: :wider_than_block },
      Unplaced { fields: [4, 5], bits: 2, obstacle: :clash(clash) },
      Unplaced { fields: [6], bits: 3, obstacle: :no_room },
      Unplaced { fields: [7], bits: 1, obstacle: :no_sector_to_share },
    ],
    sectors: [UsedSector { blocks: [[0, 1], [2]] }],
  }
}

expect good_answer().passes_check(sample)

type ListFault =
  | not_named
  | named_twice
  | split_group
  | extra_sector
  | extra_block
  | overfull_block
  | denied_access

test "the check refuses a list if the other fields aren't shown to fit" {
  var answer = good_answer()
  match each(ListFault.all) {
    :not_named => _ = answer.unplaced.remove(0)
    :named_twice => answer.unplaced.push(answer.unplaced[0])
    :split_group => {
      answer.sectors[0].blocks = [[0], [1, 6]]
      answer.unplaced[2] = Unplaced { fields: [2], bits: 6, obstacle: :no_room }
    }
    :extra_sector => answer.sectors.push(UsedSector { blocks: [answer.unplaced.remove(3).fields] })
    :extra_block => answer.sectors[0].blocks.push(answer.unplaced.remove(2).fields)
    :overfull_block => answer.sectors[0].blocks[1].extend(answer.unplaced.remove(2).fields)
    :denied_access => answer.sectors[0].blocks[1].extend(answer.unplaced.remove(3).fields)
  }

  expect not answer.passes_check(sample)
}
