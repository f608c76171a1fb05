// Follows the way that the current run has come, as a browser's history does, to judge each Back.

import ../explorer { Options }
import ./atlas { At, Atlas, ScreenId, Step }

// Screens whose keys have the same `page_of` have the same number.
pub type Page = Size

pub type History {
  pages: SideTable<ScreenId, Page> = SideTable.new(),
  page_numbers: Map<Text, Page> = Map(),
  start_pages: Set<Page> = Set(),
  // The screens that led here, ending with this one. Neighbors are on different pages.
  way: List<ScreenId> = [],
  // The most Backs that it should take to undo this run. Moves within a page count, since a program
  // may undo those too.
  pub readonly depth: Size = 0,
  // Each Back in the journal that went astray, and the screen that it should have returned to.
  pub readonly strays: Map<At, ScreenId> = Map(),
}

// Whether this has taken in the pages, the resets and the Backs of the first `count` steps.
pub spec fn History.is_true_of(self, atlas: Atlas, options: Options, count: Int) -> Bool {
  @pages.items.size <= atlas.screens.size
    and 0 <= count <= atlas.journal.size
    and (every index, page in @pages.items {
      @page_numbers.get(options.page_of(atlas.screens[index].key)) == page
    })
    and (every at in 0..count {
      if atlas.journal[at] is Step { move: :reset, to: some(to) } {
        Int(to) < @pages.items.size and @is_start_page(to)
      }
    })
    and every at, _ in @strays {
      at < count and atlas.journal[at].move is :press(id) and options.goes_back(atlas, id)
    }
}

pub fn History.new() -> History { History {} }

// Whether a step is a press that led to another page.
pub fn History.leaves_page(self, atlas: Atlas, step: Step) -> Bool {
  step.move is :press(id)
    and step.to is some(to)
    and not @is_same_page(atlas.controls[id].screen, to)
}

pub fn History.page(self, screen: ScreenId) -> Page { @pages[screen] }

pub fn History.page_count(self) -> Size { @page_numbers.size }

pub fn History.is_start_page(self, screen: ScreenId) -> Bool { @start_pages.has(@pages[screen]) }

pub fn History.is_same_page(self, a: ScreenId, b: ScreenId) -> Bool { @pages[a] == @pages[b] }

// Whether the latest step, a Back, failed to undo a link that had just opened its page, and only
// escaped blame because of the way before that link.
pub fn History.has_excused(self, atlas: Atlas, options: Options) -> Bool {
  entry = atlas.journal[atlas.now() - 1]
  back = atlas.journal[atlas.now()]
  Step { move: :press(opener), to: some(opened) } = entry else return false
  landed_on = back.to else return false
  not options.goes_back(atlas, opener)
    and @leaves_page(atlas, entry)
    and @leaves_page(atlas, back)
    and not @is_same_page(landed_on, atlas.controls[opener].screen)
    and not @is_start_page(opened)
    and not @strays.has(atlas.now())
}

// Takes in the latest step.
pub fn History.update(edit self, atlas: Atlas, options: Options) {
  claim if (old self).is_true_of(atlas, options, atlas.journal.size - 1) {
    @is_true_of(atlas, options, atlas.journal.size)
  }

  step = atlas.journal[atlas.now()]
  to = step.to else return
  if Int(to) == @pages.items.size {
    next_number = @page_numbers.size
    @pages.push(@page_numbers.get_or_insert(options.page_of(atlas.screens[to].key), next_number))
  }

  match step.move {
    :reset => {
      @way.clear()
      @start_pages.add(@pages[to])
    }
    :press(_) if not @leaves_page(atlas, step) => _ = @way.pop()
    :press(id) => if options.goes_back(atlas, id) { @unwind(atlas, to) }
  }

  @way.push(to)
  @depth = match step.move {
    :reset => 0
    :press(id) => if options.goes_back(atlas, id) { max(@depth - 1, 0) } else { @depth + 1 }
  }
}

// Judges a Back that led to `to`, and cuts the way back to what came before that.
fn History.unwind(edit self, atlas: Atlas, to: ScreenId) {
  from = @way[@way.size - 1]

  // After List, Edit and List again, a browser goes back to Edit, and a menu to whatever came
  // before the first List. Both are right, so any entry to this page will do.
  for at in reverse 1..@way.size {
    if @is_same_page(@way[at], from) and @is_same_page(@way[at - 1], to) {
      @way.truncate(at - 1)
      return
    }
  }

  // Where the way began, there's nothing to go back to, and so no wrong answer.
  if not @is_same_page(@way[0], from) and not @is_start_page(from) {
    @strays[atlas.now()] = @way[@way.size - 2]
  }

  // If it has landed somewhere new, then nothing is known to come before that.
  @way.truncate(@way.find_last_where(screen => @is_same_page(screen, to)) else 0)
}
