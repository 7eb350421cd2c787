// Decides which block continues which.
import unicode
import ./block { Block, Labeled, Role }
import ./wording

// Blocks that are read one after another, as indexes. A story is a headline and all that it heads.
data Thread { story: Int, blocks: List<Int> }

type Flow {
  threads: List<Thread> = [],
  apart: List<List<Int>> = [],         // the threads that belong to no story
  last_aside: Map<Role, Int> = Map(),  // for each kind of aside, its latest thread in `apart`
  story_count: Int = 1,
  story: Int = 0,  // the story that's being read
  current: Int? = none,  // the thread that the next text continues, unless it shows otherwise
  interrupted: List<Int> = [],  // threads that were left in the middle of a sentence, latest last
}

// Every block's index, in threads, in the order in which they're read.
pub fn threads(blocks: [Labeled]) -> List<List<Int>> {
  var flow = Flow {}
  for index, entry in blocks {
    match entry.block.role {
      :headline => {
        flow.start_story(blocks)
        flow.add_alone(index)
      }
      :subheading => {
        flow.leave_thread(blocks)
        flow.add_alone(index)
      }
      :body => flow.add_body(blocks, index)
      :sidebar | :footnote => flow.add_aside(blocks, index)
      :header | :footer => flow.add_apart(index)
    }
  }

  flow.threads.sorted_by(thread => thread.story).map(thread => thread.blocks) + flow.apart
}

fn Flow.add_alone(edit self, index: Int) {
  @threads.push(Thread { story: @story, blocks: [index] })
}

fn Flow.add_apart(edit self, index: Int) { @apart.push([index]) }

// An aside only continues the last one of its kind, and only if it finishes that one's sentence.
fn Flow.add_aside(edit self, blocks: [Labeled], index: Int) {
  entry = blocks[index]
  if @last_aside.get(entry.block.role) is some(thread)
      and @apart[thread].last() is some(end)
      and finishes(entry, blocks[end]) {
    @apart[thread].push(index)
  } else {
    @last_aside[entry.block.role] = @apart.size
    @add_apart(index)
  }
}

// Whether a block starts in the middle of a sentence that `earlier` could have left unfinished.
fn finishes(entry: Labeled, earlier: Labeled) -> Bool {
  is_open(earlier.block)
    and wording.starts_lower(entry.block.first_line())
    and entry.label.page - earlier.label.page <= 1
}

fn Flow.start_story(edit self, blocks: [Labeled]) {
  @leave_thread(blocks)
  @story = @story_count
  @story_count += 1
}

fn Flow.leave_thread(edit self, blocks: [Labeled]) {
  if @current.take() is some(thread) and is_open(blocks[@end_of(thread)].block) {
    @interrupted.push(thread)
  }
}

fn Flow.end_of(self, thread: Int) -> Int {
  @threads[thread].blocks.last() else panic("a thread has a block")
}

fn Flow.add_body(edit self, blocks: [Labeled], index: Int) {
  if @resumes_interrupted(blocks, blocks[index]) { @current = @interrupted.pop() }
  if @current is some(thread) {
    @threads[thread].blocks.push(index)
    @story = @threads[thread].story
  } else {
    @current = @threads.size
    @add_alone(index)
  }
}

// Whether a block finishes the sentence of the latest thread to be interrupted.
fn Flow.resumes_interrupted(self, blocks: [Labeled], entry: Labeled) -> Bool {
  if @current is some(thread) and is_open(blocks[@end_of(thread)].block) { return false }
  waiting = @interrupted.last() else return false
  end = blocks[@end_of(waiting)]
  if finishes(entry, end) { return true }

  // A sentence may also go on with a name, but not right under a heading.
  @current is not none and entry.label.page == end.label.page and is_cut_off(end.block)
}

fn is_open(block: Block) -> Bool { wording.is_open(block.last_line()) }

// Whether a block ran out of room, where a signature or a list would only lack a full stop.
fn is_cut_off(block: Block) -> Bool {
  line = block.last_line()
  block.is_in_column
    and block.lines.size > 1
    and block.column.right - line.span().right < block.column.width() / 3
    and not wording.is_tabular(line)
    and wording.initial(line.last_word()) is some(c)
    and unicode.is_lower(c)
}
