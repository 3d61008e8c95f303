//! Synthetic voices, and the random numbers that draw them:
//! - `tone`, a sum of harmonics at any pitch, and `swing`, which gives a pitch a vibrato
//! - `Entry`, a tone that swells out of breath
//! - `Throat`, a vowel whose periods are uneven
//! - `Vowel`, a vowel with a vibrato, and perhaps breath or an echo
//!
//! voices.tests describes `Entry` and `Throat`. They're here too since a survey needs thousands of
//! notes, and only the built library is fast enough for that.
#![allow(dead_code)] // Each test file uses only some of the voices.
use std::f64::consts::{PI, TAU};

pub const RATE: f64 = 48_000.0;

/// SplitMix64.
pub struct Rng(u64);

impl Rng {
    pub fn new(seed: u64) -> Self {
        Self(seed)
    }

    pub fn next(&mut self) -> u64 {
        self.0 = self.0.wrapping_add(0x9e37_79b9_7f4a_7c15);
        let mixed = (self.0 ^ (self.0 >> 30)).wrapping_mul(0xbf58_476d_1ce4_e5b9);
        let mixed = (mixed ^ (mixed >> 27)).wrapping_mul(0x94d0_49bb_1331_11eb);
        mixed ^ (mixed >> 31)
    }

    pub fn between(&mut self, low: f64, high: f64) -> f64 {
        low + (high - low) * (self.next() >> 11) as f64 / (1u64 << 53) as f64
    }

    pub fn choose<T: Copy>(&mut self, items: &[T]) -> T {
        items[self.next() as usize % items.len()]
    }

    fn normal(&mut self) -> f64 {
        (-2.0 * (1.0 - self.between(0.0, 1.0)).ln()).sqrt() * self.between(0.0, TAU).cos()
    }
}

/// The amplitudes of the usual tone's harmonics.
pub const PLAIN: [f64; 2] = [3800.0, 1900.0];

/// An endless tone, whose phase starts at 0. `cents_at` says how far each sample is above `hz`. It
/// doesn't use the heap, so the tests of the audio thread can sing it as they go.
pub fn tone<'a>(
    harmonics: &'a [f64],
    hz: f64,
    cents_at: impl Fn(usize) -> f64 + 'a,
) -> impl Iterator<Item = f64> + 'a {
    let mut phase = 0.0;
    (0..).map(move |i| {
        let partials = harmonics.iter().zip(1..);
        let sample = partials
            .map(|(a, k)| a * (f64::from(k) * phase).sin())
            .sum();
        phase += TAU * hz * (cents_at(i) / 1200.0).exp2() / RATE;
        sample
    })
}

/// How many cents a vibrato is above its center at sample `i`. `start` is its phase at sample 0.
pub fn swing(cents_each_way: f64, hz: f64, start: f64, i: usize) -> f64 {
    cents_each_way * (start + TAU * hz * i as f64 / RATE).sin()
}

pub struct Entry {
    pub hz: f64,
    pub harmonics: [f64; 2],
    pub resonance_hz: f64,
    pub seed: u32,
    pub swell_seconds: f64,
    pub final_breath: f64,
    pub seconds: f64,
}

impl Entry {
    pub fn sing(&self) -> Vec<i16> {
        let mut state = self.seed;
        let mut air: Vec<f64> = (0..(self.seconds * RATE) as usize)
            .map(|_| {
                state = state.wrapping_mul(1_664_525).wrapping_add(1_013_904_223);
                f64::from(state) / 4_294_967_296.0 - 0.5
            })
            .collect();
        resonate(&mut air, self.resonance_hz, 0.995);
        let level = root_mean_square(&air);
        let [first, second] = self.harmonics;
        air.iter()
            .enumerate()
            .map(|(i, noise)| {
                let swell = (i as f64 / RATE / self.swell_seconds).min(1.0);
                let phase = TAU * self.hz * i as f64 / RATE;
                let tone = first * phase.sin() + second * (2.0 * phase).sin();
                let breath = 1200.0 + (self.final_breath - 1200.0) * swell;
                (swell * tone + breath * noise / level).round() as i16
            })
            .collect()
    }
}

/// The formants of ah, eh, ee, oh and oo.
pub const VOWELS: [[f64; 3]; 5] = [
    [730.0, 1090.0, 2440.0],
    [530.0, 1840.0, 2480.0],
    [270.0, 2290.0, 3010.0],
    [570.0, 840.0, 2410.0],
    [300.0, 870.0, 2240.0],
];

pub struct Throat {
    pub hz: f64,
    pub formants: [f64; 3],
    pub jitter: f64,
    pub shimmer: f64,
}

impl Throat {
    pub fn sing(&self, size: usize, rng: &mut Rng) -> Vec<i16> {
        let (mut period, mut strength) = (RATE / self.hz, 1.0);
        let (mut sound, mut since_opening, mut last_flow) = (Vec::new(), 0.0, 0.0);
        for _ in 0..size {
            let flow = strength * puff(since_opening / period);
            sound.push(flow - last_flow);
            last_flow = flow;
            since_opening += 1.0;
            if since_opening >= period {
                since_opening -= period;
                period = RATE / self.hz * (1.0 + self.jitter * rng.normal());
                strength = 1.0 + self.shimmer * rng.normal();
            }
        }
        rounded(&through_vowel(sound, self.formants, 3000.0))
    }
}

/// What reaches the microphone besides the voice.
#[derive(Clone, Copy, Debug)]
pub enum Extra {
    Nothing,
    /// Noise through the same vowel, this many dB fainter.
    Breath(f64),
    /// The voice again, 60 ms later and at a fifth of its size.
    Echo,
}

/// A throat with no jitter or shimmer, whose pitch swings around `center` cents from a MIDI note.
#[derive(Clone, Copy, Debug)]
pub struct Vowel {
    pub target: i64,
    pub center: i64,
    pub cents_each_way: f64,
    pub hz: f64,
    pub formants: [f64; 3],
    pub extra: Extra,
    pub seconds: f64,
}

impl Vowel {
    pub fn sing(&self, rng: &mut Rng) -> Vec<i16> {
        let size = (self.seconds * RATE) as usize;
        let above_a4 = (100 * (self.target - 69) + self.center) as f64;
        let (mut sound, mut phase, mut last_flow) = (Vec::new(), 0.0, 0.0);
        for i in 0..size {
            let flow = puff(phase);
            sound.push(flow - last_flow);
            last_flow = flow;
            let cents = above_a4 + swing(self.cents_each_way, self.hz, 0.0, i);
            phase = (phase + 440.0 * (cents / 1200.0).exp2() / RATE) % 1.0;
        }
        let mut sound = through_vowel(sound, self.formants, 3000.0);
        let extra = match self.extra {
            Extra::Nothing => Vec::new(),
            Extra::Breath(decibels) => {
                let air = (0..size).map(|_| rng.normal()).collect();
                through_vowel(air, self.formants, 3000.0 / 10_f64.powf(decibels / 20.0))
            }
            Extra::Echo => [0.0; 2880].iter().chain(&sound).map(|x| 0.2 * x).collect(),
        };
        for (sample, more) in sound.iter_mut().zip(extra) {
            *sample += more;
        }
        rounded(&sound)
    }
}

/// Rings a sound through a vowel's resonances, and brings it to this root mean square.
fn through_vowel(mut sound: Vec<f64>, formants: [f64; 3], level: f64) -> Vec<f64> {
    for (hz, width_hz) in formants.into_iter().zip([80.0, 100.0, 140.0]) {
        resonate(&mut sound, hz, (-PI * width_hz / RATE).exp());
    }
    let gain = level / root_mean_square(&sound);
    sound.iter().map(|x| gain * x).collect()
}

fn rounded(sound: &[f64]) -> Vec<i16> {
    sound.iter().map(|x| x.round() as i16).collect()
}

fn puff(phase: f64) -> f64 {
    if phase < 0.4 {
        0.5 - 0.5 * (PI * phase / 0.4).cos()
    } else if phase < 0.56 {
        (PI * (phase - 0.4) / 0.32).cos()
    } else {
        0.0
    }
}

fn resonate(sound: &mut [f64], hz: f64, decay: f64) {
    let feedback = 2.0 * decay * (TAU * hz / RATE).cos();
    let (mut last, mut before_last) = (0.0, 0.0);
    for sample in sound {
        *sample += feedback * last - decay * decay * before_last;
        (before_last, last) = (last, *sample);
    }
}

fn root_mean_square(sound: &[f64]) -> f64 {
    (sound.iter().map(|x| x * x).sum::<f64>() / sound.len() as f64).sqrt()
}
