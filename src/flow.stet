// Decides which block continues which.
import ./block { Block, Labeled, Role }
import ./breaks { breaks_off, is_cut_off }
import ./headings
import ./jumps { Link }
import ./wording

// Blocks that are read one after another, as indexes. A story is a headline and all that it heads.
data Thread { story: Int, blocks: List<Int> }

// A thread that stopped at the jump line `block`, and is to go on at `page`.
data Departure { block: Int, thread: Int, page: Int }

type Flow {
  threads: List<Thread> = [],
  apart: List<List<Int>> = [],         // the threads that belong to no story
  last_aside: Map<Role, Int> = Map(),  // for each kind of aside, its latest thread in `apart`
  story_count: Int = 1,
  story: Int = 0,  // the story that's being read
  current: Int? = none,  // the thread that the next text continues, unless it shows otherwise
  interrupted: List<Int> = [],  // threads that were left in the middle of a sentence, latest last
  departures: List<Departure> = [],
}

// Every block's index, in threads, in the order in which they're read.
pub fn threads(blocks: [Labeled], links: Map<Int, Link>) -> List<List<Int>> {
  var flow = Flow {}
  for index, entry in blocks {
    match entry.block.role {
      :headline => {
        flow.start_story(blocks)
        flow.add_alone(index)
      }
      :subheading => {
        flow.leave_thread(blocks)
        flow.add_alone(index)
      }
      :body if entry.block.stands_alone => flow.add_lone_paragraph(blocks, index)
      :body => flow.add_body(blocks, index)
      :sidebar | :footnote => flow.add_aside(blocks, index)
      :jump => {
        flow.add_apart(index)
        if links.get(index) is some(link) { flow.follow(blocks, index, link) }
      }
      :header | :footer => flow.add_apart(index)
    }
  }

  flow.threads.sorted_by(thread => thread.story).map(thread => thread.blocks) + flow.apart
}

fn Flow.add_alone(edit self, index: Int) {
  @threads.push(Thread { story: @story, blocks: [index] })
}

// It belongs to the story that's being read, even one that has only just been resumed.
fn Flow.add_lone_paragraph(edit self, blocks: [Labeled], index: Int) {
  if @current is some(thread) { @story = @threads[thread].story }
  @leave_thread(blocks)
  @add_alone(index)
}

fn Flow.add_apart(edit self, index: Int) { @apart.push([index]) }

// An aside only continues the last one of its kind, and only if it finishes that one's sentence.
fn Flow.add_aside(edit self, blocks: [Labeled], index: Int) {
  entry = blocks[index]
  if @last_aside.get(entry.block.role) is some(thread)
      and @apart[thread].last() is some(end)
      and finishes(entry, blocks[end]) {
    @apart[thread].push(index)
  } else {
    @last_aside[entry.block.role] = @apart.size
    @add_apart(index)
  }
}

// Whether a block starts in the middle of a sentence that `earlier` could have left unfinished.
fn finishes(entry: Labeled, earlier: Labeled) -> Bool {
  breaks_off(earlier.block)
    and wording.starts_lower(entry.block.first_line())
    and entry.label.page - earlier.label.page <= 1
}

fn Flow.start_story(edit self, blocks: [Labeled]) {
  @leave_thread(blocks)
  @story = @story_count
  @story_count += 1
}

fn Flow.leave_thread(edit self, blocks: [Labeled]) {
  if @current.take() is some(thread) and breaks_off(blocks[@end_of(thread)].block) {
    @interrupted.push(thread)
  }
}

fn Flow.follow(edit self, blocks: [Labeled], index: Int, link: Link) {
  match link {
    :leaves(page) => {
      if @current.take() is some(thread) {
        @departures.push(Departure { block: index, thread, page })
      }

      @start_story(blocks)
    }
    :resumes(start) => {
      @leave_thread(blocks)
      @current = @take_departure(departure => departure.block == start)
    }
    :unmatched => {
      // Its start may have ended an earlier page, with no line to say so.
      could_go_on = @current is some(thread)
        and blocks[@end_of(thread)].label.page < blocks[index].label.page
        and breaks_off(blocks[@end_of(thread)].block)

      if not could_go_on { @start_story(blocks) }
    }
  }
}

fn Flow.take_departure(edit self, is_wanted: fn(Departure) -> Bool) -> Int? {
  at = try @departures.find_where(is_wanted)
  @departures.remove(at).thread
}

fn Flow.end_of(self, thread: Int) -> Int {
  @threads[thread].blocks.last() else panic("a thread has a block")
}

fn Flow.add_body(edit self, blocks: [Labeled], index: Int) {
  if @current is some(thread) and is_notice_below(blocks, index, @end_of(thread)) {
    @leave_thread(blocks)
  }

  is_mid_sentence = @current is some(thread) and breaks_off(blocks[@end_of(thread)].block)
  if not is_mid_sentence { @current = @take_waiting(blocks, index) else @current }
  if @current is some(thread) {
    @threads[thread].blocks.push(index)
    @story = @threads[thread].story
  } else {
    @current = @threads.size
    @add_alone(index)
  }
}

// The thread, if any, whose sentence a block finishes: one that jumped to this page, or else the
// latest to be interrupted.
fn Flow.take_waiting(edit self, blocks: [Labeled], index: Int) -> Int? {
  entry = blocks[index]
  if wording.starts_lower(entry.block.first_line())
      and @take_departure(departure => departure.page == entry.label.page) is some(thread) {
    return thread
  }

  last = @end_of(try @interrupted.last())
  end = blocks[last]

  // A sentence may also go on with a name, but not right under a heading. To take a column from
  // under another story's heading, it has to be plainly unfinished.
  goes_on = @current is not none
    and entry.label.page == end.label.page
    and is_cut_off(end.block, end.block.lines.size - 1, :heading)
    and (wording.dangles(end.block.last_line()) or not is_under_later_heading(blocks, index, last))

  if finishes(entry, end) or goes_on { @interrupted.pop() } else { none }
}

// Whether a heading that comes after block `end` spans block `index`. A short one needn't reach it,
// so any that's higher counts, unless it's inside the column of `end`.
fn is_under_later_heading(blocks: [Labeled], index: Int, end: Int) -> Bool {
  (text, earlier) = (blocks[index].block, blocks[end].block)
  blocks[end + 1..index].any(entry => {
    heading = entry.block
    heading.role is :headline | :subheading
      and heading.last_line().row < text.first_line().row
      and (not heading.shares_column(earlier) or heading.column.overlaps(text.column))
  })
}

// A notice that's under block `end` is no part of its sentence, unless only a sidebar parts them.
fn is_notice_below(blocks: [Labeled], index: Int, end: Int) -> Bool {
  (notice, earlier) = (blocks[index].block, blocks[end].block)
  headings.notice_size(notice.lines, notice.column.right) > 0
    and blocks[index].label.page == blocks[end].label.page
    and notice.first_line().row > earlier.last_line().row
    and not (blocks[index - 1].block.role is :sidebar and notice.shares_column(earlier))
}
