//! What the tests of speed share.

pub mod album;
pub mod items;
pub mod jobs;
pub mod timer;
