// Unlike an assert, this lets the script go on, so that one run shows all its complaints.
export function expect(isTrue, complaint) {
  if (isTrue) return;
  console.error(complaint);
  process.exitCode = 1;
}
