// Lets the browser's tabs save one at a time, each having heard of the save before.
//
// A tab reads its own copy of localStorage, which has no lock and catches up only while the tab is
// idle. An IndexedDB transaction is a lock, and what it reads is up to date. So the saves are
// counted in both, and a tab goes ahead once its own copy of the count has caught up.
import browser

// A tab that still runs an older page shares the lock by these names, so none of them can change.
const database_name = "saves in turn"
const store_name = "saves in turn"
const true_count_key = "saves in turn"   // This one is in that store.
const heard_count_key = "saves in turn"  // This one is in localStorage.

const catch_up_time = 50ms

// A count that hasn't come after this many waits never will, since localStorage was cleared or was
// too full to take it.
const most_waits = 20

// It's held until this tab next waits for anything else.
data Hold { store: IDBObjectStore, count: Int }

// Calls `save` exactly once. If the browser refuses IndexedDB, that's done without the lock.
pub fn with_lock(save: fn() -> Bool) -> Bool {
  held = some(await take_lock()) catch _ { none }
  is_saved = save()
  if is_saved and held is some(hold) {
    count = max(hold.count, count_heard()) + 1
    _ = Storage.set(:local, heard_count_key, "{count}")
    _ = hold.store.put(count, true_count_key)
  }

  is_saved
}

fn count_heard() -> Int { Storage.get(:local, heard_count_key)?.to_int() else 0 }

fn take_lock() -> Hold {
  var awaited = 0, waits = 0
  loop {
    // The first of these also lets the tab hear of any turns that were played while it was busy.
    await sleep(catch_up_time)
    store = await open_store()
    count = (await store.get(true_count_key).finished())?.as_number()?.to_int() else 0
    waits = if count == awaited { waits + 1 } else { 0 }
    awaited = count
    if count_heard() >= count or waits == most_waits { return Hold { store, count } }
  }
}

fn open_store() -> IDBObjectStore {
  opening = window.indexed_db.open(database_name)
  opening.on_upgradeneeded(_ => {
    _ = opening.result?.as<IDBDatabase>()?.create_object_store(store_name)
  })

  database = (await opening.finished())?.as<IDBDatabase>() else panic("it opened no database")
  store = database.transaction(store_name, mode: :readwrite).object_store(store_name)
  database.close()  // This takes effect once the transaction has ended.
  store
}
