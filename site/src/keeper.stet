// Keeps a slot's value together with the changes that this tab hasn't yet been able to save. An
// entry is all that's saved about one shift, or about one of the nine.
import json { Json }
import storage
import ./saving

// `base` is what was saved when this tab began to change the entry, and `turns` counts those since.
data Unsaved<E> { base: E?, entry: E, turns: Size }

// `stored` and `writer` are two slots with one key. A slot whose save has failed stops hearing
// other tabs, so `stored` never saves, and the value of `writer` is never read. `find` and
// `with_entry` reach one entry, and `name` is what a notice calls it.
pub helper keeper<T: Json + Equal + Copy + Owned, K: Key + Copy + Owned, E: Equal + Copy + Owned>(
  stored: storage.slot<T>,
  writer: storage.slot<T>,
  find: fn(T, K) -> E?,
  with_entry: fn(T, K, E) -> T,
  name: fn(K) -> Text,
) {
  var backlog = Map<K, Unsaved<E>>()

  pub live is_saved = @backlog.is_empty()

  pub live value = {
    var all = copy stored.value
    for key, unsaved in @backlog {
      if not is_overtaken(key, unsaved) { all = with_entry(all, key, unsaved.entry) }
    }

    all
  }

  // Another tab has saved something else there. Storage that was cleared has nothing to give way
  // to.
  fn is_overtaken(key: K, unsaved: Unsaved<E>) -> Bool {
    find(stored.value, key) is some(theirs) and theirs != unsaved.base
  }

  fn give_way() {
    var kept = Map<K, Unsaved<E>>()
    for key, unsaved in @backlog {
      if not is_overtaken(key, unsaved) {
        kept[key] = unsaved
      } else if unsaved.turns > 0 {
        saving.report_loss(name(key), unsaved.turns)
      }
    }

    @backlog = kept
  }

  // This doesn't save, since tabs that all heard the same news would save at once, over each other.
  task hear_other_tabs {
    restart on stored.value

    give_way()
  }

  pub fn catch_up() {
    stored.read_again()
    give_way()
  }

  // `make_change` alters just the entry under `key`, and says this many turns in doing so.
  pub fn change(key: K, turns: Size, make_change: fn(edit T)) {
    catch_up()
    var changed = copy @value
    make_change(edit changed)
    if find(changed, key) is some(entry) and entry != find(@value, key) {
      earlier = @backlog.get(key) else Unsaved { base: find(stored.value, key), entry, turns: 0 }
      @backlog[key] = Unsaved { base: earlier.base, entry, turns: earlier.turns + turns }
    }

    saving.save_all()
  }

  pub fn save() {
    catch_up()
    if @is_saved { return }

    writer.set(@value)
    if writer.has_failed { return }
    @backlog.clear()
    stored.read_again()
  }
}
