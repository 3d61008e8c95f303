//! The library's proof doesn't reach the code that Stet puts around it for Rust, so this watches the
//! heap: Rust's, and on glibc the C library's too, which that code can use without Rust seeing it.
use rehearsal::{sing, Singer, SAMPLE_RATE};
use std::alloc::{GlobalAlloc, Layout, System};
use std::{cell::Cell, thread};
use stet_choirpitch::Settings;

thread_local!(static HEAP_CALLS: Cell<usize> = const { Cell::new(0) });

struct Counting;

unsafe impl GlobalAlloc for Counting {
    unsafe fn alloc(&self, layout: Layout) -> *mut u8 {
        HEAP_CALLS.set(HEAP_CALLS.get() + 1);
        System.alloc(layout)
    }

    unsafe fn dealloc(&self, pointer: *mut u8, layout: Layout) {
        HEAP_CALLS.set(HEAP_CALLS.get() + 1);
        System.dealloc(pointer, layout)
    }
}

#[global_allocator]
static ALLOCATOR: Counting = Counting;

/// These stand in for the C library's own functions throughout the process, even inside that library.
#[cfg(all(target_os = "linux", target_env = "gnu"))]
mod c_heap {
    use super::HEAP_CALLS;
    use std::ffi::c_void;

    macro_rules! count {
        ($name:ident($($arg:ident: $type:ty),*) -> $result:ty = $real:ident) => {
            #[no_mangle]
            unsafe extern "C" fn $name($($arg: $type),*) -> $result {
                extern "C" {
                    fn $real($($arg: $type),*) -> $result;
                }
                HEAP_CALLS.set(HEAP_CALLS.get() + 1);
                $real($($arg),*)
            }
        };
    }

    count!(malloc(size: usize) -> *mut c_void = __libc_malloc);
    count!(calloc(items: usize, size: usize) -> *mut c_void = __libc_calloc);
    count!(realloc(block: *mut c_void, size: usize) -> *mut c_void = __libc_realloc);
    count!(free(block: *mut c_void) -> () = __libc_free);
}

#[test]
fn a_new_audio_thread_never_touches_the_heap_even_for_a_bad_target() {
    let mut singer = Singer::new(&Settings::with_defaults(SAMPLE_RATE, 160, 750)).unwrap();
    let (voice, rest) = (sing(57, -20.0, 1), vec![0; 4096]);
    assert!(HEAP_CALLS.get() > 0);

    let audio = thread::spawn(move || {
        let before = HEAP_CALLS.get();
        singer.hear(&voice, 57).unwrap();
        singer.hear(&rest, 57).unwrap();
        assert!(singer.hear(&voice, 128).is_err());
        assert!(singer.finish_note().is_some());
        HEAP_CALLS.get() - before
    });
    assert_eq!(audio.join().unwrap(), 0);
}
