//! The library's proof doesn't reach the Rust code that calls into it, so this watches Rust's heap.
use rehearsal::{sing, Singer, SAMPLE_RATE};
use std::alloc::{GlobalAlloc, Layout, System};
use std::{cell::Cell, thread};
use stet_choirpitch::Settings;

thread_local!(static HEAP_CALLS: Cell<usize> = const { Cell::new(0) });

struct Counting;

unsafe impl GlobalAlloc for Counting {
    unsafe fn alloc(&self, layout: Layout) -> *mut u8 {
        HEAP_CALLS.set(HEAP_CALLS.get() + 1);
        System.alloc(layout)
    }

    unsafe fn dealloc(&self, pointer: *mut u8, layout: Layout) {
        HEAP_CALLS.set(HEAP_CALLS.get() + 1);
        System.dealloc(pointer, layout)
    }
}

#[global_allocator]
static ALLOCATOR: Counting = Counting;

#[test]
fn a_new_audio_thread_never_touches_the_heap_even_for_a_bad_target() {
    let mut singer = Singer::new(&Settings::with_defaults(SAMPLE_RATE, 160, 750)).unwrap();
    let (voice, rest) = (sing(57, -20.0, 1), vec![0; 4096]);
    assert!(HEAP_CALLS.get() > 0);

    let audio = thread::spawn(move || {
        let before = HEAP_CALLS.get();
        singer.hear(&voice, 57).unwrap();
        singer.hear(&rest, 57).unwrap();
        assert!(singer.hear(&voice, 128).is_err());
        assert!(singer.finish_note().is_some());
        HEAP_CALLS.get() - before
    });
    assert_eq!(audio.join().unwrap(), 0);
}
