// Work as earlier versions of the page kept and downloaded it. Each file in older_work/ is byte for
// byte what that version wrote, so never edit or format one.

// This is from before questions had the switch "This is advice".
pub const sample_before_switches: Str = embed "older_work/sample_v1.json"

pub const weed_line_before_cues: Str = embed "older_work/weed_line_v2.json"
pub const sample_before_limit: Str = embed "older_work/sample_v3.json"
