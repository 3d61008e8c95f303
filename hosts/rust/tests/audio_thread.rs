//! The library's proof doesn't reach the code that Stet puts around it for Rust, so this watches the
//! heap: Rust's, and on glibc the C library's too, which that code can use without Rust seeing it.
mod singers;
mod voices;

use rehearsal::{sing, SAMPLE_RATE};
use singers::{settings, ALTO};
use std::alloc::{GlobalAlloc, Layout, System};
use std::{cell::Cell, thread};
use stet_choirpitch::{Intonation, Listener, Report, Tracker, Verdict, DEFAULT_TOLERANCE};
use voices::{tone, PLAIN};

thread_local!(static HEAP_CALLS: Cell<usize> = const { Cell::new(0) });

struct Counting;

unsafe impl GlobalAlloc for Counting {
    unsafe fn alloc(&self, layout: Layout) -> *mut u8 {
        HEAP_CALLS.set(HEAP_CALLS.get() + 1);
        System.alloc(layout)
    }

    unsafe fn dealloc(&self, pointer: *mut u8, layout: Layout) {
        HEAP_CALLS.set(HEAP_CALLS.get() + 1);
        System.dealloc(pointer, layout)
    }
}

#[global_allocator]
static ALLOCATOR: Counting = Counting;

/// These stand in for the C library's own functions throughout the process, even inside that library.
#[cfg(all(target_os = "linux", target_env = "gnu"))]
mod c_heap {
    use super::HEAP_CALLS;
    use std::ffi::c_void;

    macro_rules! count {
        ($name:ident($($arg:ident: $type:ty),*) -> $result:ty = $real:ident) => {
            #[no_mangle]
            unsafe extern "C" fn $name($($arg: $type),*) -> $result {
                extern "C" {
                    fn $real($($arg: $type),*) -> $result;
                }
                HEAP_CALLS.set(HEAP_CALLS.get() + 1);
                $real($($arg),*)
            }
        };
    }

    count!(malloc(size: usize) -> *mut c_void = __libc_malloc);
    count!(calloc(items: usize, size: usize) -> *mut c_void = __libc_calloc);
    count!(realloc(block: *mut c_void, size: usize) -> *mut c_void = __libc_realloc);
    count!(free(block: *mut c_void) -> () = __libc_free);
}

/// Runs the work on a new thread, whose first calls are the likeliest to use the heap.
fn heap_calls_in(work: impl FnOnce() + Send) -> usize {
    assert!(HEAP_CALLS.get() > 0);
    thread::scope(|scope| {
        let audio = scope.spawn(|| {
            let before = HEAP_CALLS.get();
            work();
            HEAP_CALLS.get() - before
        });
        audio.join().unwrap()
    })
}

#[test]
fn a_tracker_never_touches_the_heap_even_for_a_bad_target() {
    let mut tracker = Tracker::new(&settings(ALTO)).unwrap();
    let voice = sing(57, -20.0, 1);
    let calls = heap_calls_in(|| {
        let blocks = voice.chunks_exact(tracker.min_block_size().unwrap());
        let reports = blocks.map(|block| tracker.analyse(block, 57).unwrap());
        assert!(reports.filter(|r| matches!(r, Report::Sung(_))).count() > 0);
        assert!(matches!(
            tracker.analyse(&[0; 4096], 57),
            Ok(Report::Silent)
        ));
        assert!(tracker.analyse(&voice, 128).is_err());
    });
    assert_eq!(calls, 0);
}

#[test]
fn a_listener_never_touches_the_heap_even_for_a_refused_call() {
    let mut listener = Listener::new(&settings(ALTO), DEFAULT_TOLERANCE).unwrap();
    let voice = sing(57, -20.0, 1);
    let calls = heap_calls_in(|| {
        assert!(listener.hear(&voice).is_err() && listener.verdict().is_err());
        for _ in 0..2 {
            listener.start_note(57).unwrap();
            listener.hear(&voice).unwrap();
            listener.hear(&[0; 4096]).unwrap();
            assert!(listener.start_note(128).is_err());
            let verdict = listener.verdict().unwrap();
            assert!(verdict.intonation().unwrap().is_some());
        }
    });
    assert_eq!(calls, 0);
}

#[test]
fn a_sound_check_never_touches_the_heap_even_with_a_refused_gate() {
    let mut listener = Listener::new(&settings(ALTO), DEFAULT_TOLERANCE).unwrap();
    let neighbor = sing(57, -20.0, 1);
    let calls = heap_calls_in(|| {
        assert!(listener.level().is_err());
        listener.set_gate(0).unwrap();
        listener.start_note(57).unwrap();
        listener.hear(&neighbor).unwrap();
        listener.set_gate(2 * listener.level().unwrap()).unwrap();
        for gate in [-1, 32_769, i64::MIN, i64::MAX] {
            assert!(listener.set_gate(gate).is_err());
        }
        listener.start_note(57).unwrap();
        listener.hear(&neighbor).unwrap();
        assert_eq!(listener.verdict().unwrap(), Verdict::Resting);
    });
    assert_eq!(calls, 0);
}

#[test]
fn a_note_of_ten_minutes_never_touches_the_heap() {
    let mut listener = Listener::new(&settings(ALTO), DEFAULT_TOLERANCE).unwrap();
    let calls = heap_calls_in(|| {
        listener.start_note(69).unwrap();
        let (mut piece, mut voice) = ([0; 480], tone(&PLAIN, 440.0, |_| -24.0));
        for _ in 0..600 * SAMPLE_RATE as usize / piece.len() {
            piece.fill_with(|| voice.next().unwrap().round() as i16);
            listener.hear(&piece).unwrap();
        }
        let steady = Intonation {
            center: -24,
            drift: Some(0),
        };
        assert_eq!(listener.verdict().unwrap(), Verdict::Flat(steady));
    });
    assert_eq!(calls, 0);
}
