// A walk from the sample through each verdict and each sheet. A scene has what to press to reach it.
export const tour = [
  ["the sample", []],
  ["one pick", ["Front: Ring nose"]],
  ["a bridge", ["Back: Low moon"]],
  ["a duplicate", ["Front: Cracked crown", "Back: Broken arm"]],
  ["Find or add", ["Front: Cracked crown", "Find or add a front die"]],
  ["a spot alone", ["Top right"]],
  ["a flaw and a spot", ["Wedge"]],
  ["New die", ["New die"]],
  ["a sketch's new pairing", ["Try this die"]],
  ["a die's sheet", ["Front: Chipped crown", "Edit Chipped crown"]],
  ["Rename", ["Rename"]],
  ["Merge", ["Cancel", "Edit Chipped crown", "Merge"]],
  ["which name stays", ["Cracked crown"]],
  ["a notice", ["Merge dies"]],
  ["a merged die", ["Edit Cracked crown"]],
  ["a row with a merged name", ["Done", "Front: Cracked crown", "Find or add a front die", "Wedge"]],
  ["the backs", ["Cancel", "Dismiss", "Front: Cracked crown", "Find or add a back die"]],
  ["My coins", ["Cancel", "Dismiss", "My coins"]],
  ["a coin's sheet", ["Edit coin 6"]],
  ["Change back", ["Change back"]],
  ["a question", ["Cancel", "Remove this coin"]],
  ["a saved coin", ["Leave it", "Change back", "Hollow heart", "Save"]],
  ["More", ["Done", "More"]],
  ["a backup", ["Back up or restore"]],
];
