// Lists the reads of one round. This module alone does that, and it only hands out idle drives.
import ./drive_set { Drive, DriveSet, members, only }
import ./scheduler { Pick }

// One drive reads its piece of one row.
pub data Read { drive: Drive, row: Int }

pub spec fn reads_each_drive_once(reads: [Read]) -> Bool {
  every i in 0..reads.size {
    every j in 0..i { reads[i].drive != reads[j].drive }
  }
}

// Each working drive reads for the first pick whose group has it.
pub fn reads_for(picks: [Pick], working: DriveSet) -> List<Read> {
  claim reads_each_drive_once(result)
  claim every read in result { has_bit(working, read.drive) }

  var reads = List<Read>(), idle = working, used: DriveSet = 0
  for pick in picks { used |= pick.group }
  reads.reserve_exact(used.count_ones())
  for Pick { block, group, .. } in picks {
    invariant leaves_idle(reads, working, idle)

    while group & idle != 0 {
      drive = drive_set.lowest(group & idle)
      reads.push(Read { drive, row: block.row })
      idle &= ~only(drive)
    }
  }

  reads
}

spec fn leaves_idle(reads: [Read], working: DriveSet, idle: DriveSet) -> Bool {
  reads_each_drive_once(reads) and idle & ~working == 0 and every read in reads {
    has_bit(working, read.drive) and not has_bit(idle, read.drive)
  }
}
