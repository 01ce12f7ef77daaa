// Each trouble's current page, which is the one that a RAISE would use. This saves a RAISE or a
// CLEAR from looking through every open page. The Board's claims say that it's never out of date.
must only panic explicitly

import ./page { Page }
import ./terms { Name, PageId }

// By service and key.
pub type CurrentPages { pub readonly ids: Map<(Name, Name), PageId> = Map() }

pub fn CurrentPages.new() -> CurrentPages { CurrentPages {} }

pub fn CurrentPages.find(self, service: Name, key: Name) -> PageId? { @ids.get((service, key)) }

// Call this with any page that has just been opened, loaded or sent.
pub fn CurrentPages.update(edit self, id: PageId, page: Page) {
  if page.current_key() is some(key) { @ids[(page.service, key)] = id } else { @remove(id, page) }
}

// Call this with any page that's no longer open.
pub fn CurrentPages.remove(edit self, id: PageId, page: Page) {
  trouble = page.trouble else return
  if @find(page.service, trouble.key) == id { _ = @ids.swap_remove((page.service, trouble.key)) }
}
