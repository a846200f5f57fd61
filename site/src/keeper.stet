// Keeps a slot's value together with the changes that this tab hasn't yet been able to save. An
// entry is all that's saved about one shift, or about one of the nine.
import json { Json }
import storage

// What can be done to an entry, and how many turns are lost with it if it's never saved.
pub table Change | turns: Size {
  turn           | 1
  rewind         | 0
  move_on        | 0
}

// `base` is what was saved when this tab began to change the entry, and `turns` counts those since.
data Unsaved<E> { base: E?, entry: E, turns: Size }

// `stored` and `writer` are two slots with one key. A slot whose save has failed stops hearing
// other tabs, so `stored` never saves, and the value of `writer` is never read. `find` and
// `with_entry` reach one entry. `on.loss` is given an entry's key, and the number of its unsaved
// turns that another tab's save has overtaken.
pub helper keeper<T: Json + Equal + Copy + Owned, K: Key + Copy + Owned, E: Equal + Copy + Owned>(
  stored: storage.slot<T>,
  writer: storage.slot<T>,
  find: fn(T, K) -> E?,
  with_entry: fn(T, K, E) -> T,
  on.loss: (K, Size),
) {
  var backlog = Map<K, Unsaved<E>>()

  pub live is_saved = @backlog.is_empty()

  pub live value = {
    var all = copy stored.value
    for key, unsaved in @backlog {
      if not is_overtaken(key, unsaved) { all = with_entry(all, key, unsaved.entry) }
    }

    all
  }

  // Another tab has saved something else there. Storage that was cleared has nothing to give way
  // to.
  fn is_overtaken(key: K, unsaved: Unsaved<E>) -> Bool {
    find(stored.value, key) is some(theirs) and theirs != unsaved.base
  }

  fn give_way() {
    var kept = Map<K, Unsaved<E>>()
    for key, unsaved in @backlog {
      if not is_overtaken(key, unsaved) {
        kept[key] = unsaved
      } else if unsaved.turns > 0 {
        on.loss((key, unsaved.turns))
      }
    }

    @backlog = kept
  }

  // This doesn't save, since tabs that all heard the same news would save at once, over each other.
  task hear_other_tabs {
    restart on stored.value

    give_way()
  }

  pub fn catch_up() {
    stored.read_again()
    give_way()
  }

  // `make_change` alters just the entry under `key`. The change then waits for `save`.
  pub fn change(key: K, kind: Change, make_change: fn(edit T)) {
    catch_up()
    var changed = copy @value
    make_change(edit changed)
    if find(changed, key) is some(entry) and entry != find(@value, key) {
      earlier = @backlog.get(key) else Unsaved { base: find(stored.value, key), entry, turns: 0 }
      @backlog[key] = Unsaved { base: earlier.base, entry, turns: earlier.turns + kind.turns }
    }
  }

  pub fn save() {
    catch_up()
    if @is_saved { return }

    writer.set(@value)
    if writer.has_failed { return }
    @backlog.clear()
    stored.read_again()
  }
}
