use std::process::Command;

// The demo stops if the portal is overfull, or if anyone moves back or loses a place.
#[test]
fn the_demo_keeps_the_rules_and_its_estimates_are_close() {
    let output = Command::new(env!("CARGO_BIN_EXE_front")).output().unwrap();
    assert!(output.status.success(), "{}", String::from_utf8_lossy(&output.stderr));

    let report = String::from_utf8(output.stdout).unwrap();
    let summary = report.lines().last().unwrap();
    let ratios: Vec<f64> = summary.split(' ').filter_map(|word| word.parse().ok()).collect();
    assert!(matches!(ratios[..], [low, high] if low >= 0.7 && high <= 1.3), "{summary}");
}
