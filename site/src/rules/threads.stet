// The ties between scenes that reveal facts and scenes that rely on them.
import ./audience
import ./scene { Scene }

// `teller` and `listener` are positions. A thread is broken if its fact doesn't arrive in time.
pub data Thread { teller: Size, listener: Size, is_broken: Bool }

pub fn threads(scenes: [Scene]) -> List<Thread> {
  var found = List<Thread>()
  for listener, scene in scenes {
    if not scene.is_lifted { found.append(threads_to(scenes, listener)) }
  }

  found
}

fn threads_to(scenes: [Scene], listener: Size) -> List<Thread> {
  var found = List<Thread>()
  for fact in scenes[listener].relies_on {
    if audience.first_telling(scenes, fact) is some(teller) and teller < listener {
      found.push_unique(Thread { teller, listener, is_broken: false })
    }
  }

  for note in audience.notes(scenes, listener) {
    for teller in note.suppliers {
      found.push_unique(Thread { teller, listener, is_broken: true })
    }
  }

  found
}

pub fn Thread.touches(self, first: Size, end: Size) -> Bool {
  first <= @teller < end or first <= @listener < end
}
