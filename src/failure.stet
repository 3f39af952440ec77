// The answer when no layout is found.
part failure_rules, failure_check

import ./bundles { Clash }
import ./checks/needs { check_clash, is_needed, is_real, must_read, must_write, needed_access }
import ./checks/ties { is_tied, ties_lead_to }
import ./checks/width {
  block_holds_its_fields, card_holds_every_field, sector_bits, total_bits, width,
}
import ./design { Access, Design, FieldId, StationId }
import ./issued { KeptFields }
import ./layout { Layout, is_sound }

pub type Obstacle =
  // No layout can get around these two.
  | wider_than_block
  | clash(Clash)
  // These two describe the best card that the search found.
  | no_sector_to_share
  | no_room

pub data Unplaced { fields: List<FieldId>, bits: Size, obstacle: Obstacle }

// The fields in each block of a sector, leaving out its empty blocks.
pub data UsedSector { blocks: List<List<FieldId>> }

pub data NoLayout {
  unplaced: List<Unplaced>,
  // The best card that the search found, which shows that the other fields do fit.
  sectors: List<UsedSector>,
  // The fields that weren't free to move.
  kept: KeptFields = Map(),
}

// Returns true if the design is known to have no layout, so that a longer search would be no use.
pub fn NoLayout.is_final(self, design: Design) -> Bool {
  proved require is_truthful(design, self)
  claim if result { has_no_layout(design) }
  claim result
    == ((any entry in @unplaced { entry.obstacle is :wider_than_block | :clash(_) })
      or design.fields.sum(field => field.bits)
        > design.card.sectors * design.card.blocks_per_sector * 8 * design.card.block_bytes)

  prove every layout: Layout {
    if is_sound(design, layout) {
      design.fields.sum(field => field.bits) <= design.card.sectors * sector_bits(design)
    }
  } by {
    if is_sound(design, layout) { card_holds_every_field(design, layout) }
  }

  prove every layout: Layout {
    every entry in @unplaced {
      if is_sound(design, layout) { entry.obstacle is :no_sector_to_share | :no_room }
    }
  } by {
    if is_sound(design, layout) { no_false_alarm(design, self, entry, layout) }
  }

  @unplaced.any(entry => entry.obstacle is :wider_than_block | :clash(_))
    or design.fields.sum(field => field.bits) > design.card.bits()
}
