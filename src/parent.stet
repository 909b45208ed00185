// The parent zone, which hands out its own copy of some of the records.
import ./cache { Answer, Seconds }
import ./history { Change, ChangeTime, History }

// A record's history here changes in the second that an update is sent, and always has the parent's
// own lifetime. It's none if the parent doesn't hold that record.
pub data Parent { update_delay: Seconds, histories: List<History?> }

// Whether it covers just these records, and hands out no other address.
pub fn Parent.fits(self, record_count: Size, address_count: Size) -> Bool {
  @histories.size == record_count and @histories.all(held => {
    sent = held else return true
    sent.has_addresses_below(address_count)
  })
}

// Returns the histories of just the records that it holds.
pub fn Parent.held(self) -> List<History> {
  claim every sent in result { @histories.has(sent) }
  claim every held in @histories {
    if held is some(sent) { result.has(sent) }
  }

  @histories.filter_map(each => each)
}

// Returns the parent's history of a record that's sent to it in these seconds, in any order.
pub fn sent_to_parent(history: History, updates: [ChangeTime], lifetime: Seconds) -> History {
  // It has what the latest update sent, or the first address if there's been none.
  claim every time: Int {
    answer = result.answer_at(time)
    answer.lifetime == lifetime
      and if any at in updates { at <= time } {
        any at in updates {
          at <= time
            and answer.address == history.answer_at(at).address
            and every other in updates { not at < other <= time }
        }
      } else {
        answer.address == history.first().address
      }
  }

  changes = updates.map(at => Change { at, update: :move(history.address_at(at)) })
  History(Answer { address: history.first().address, lifetime }, changes)
}
