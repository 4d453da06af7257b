// Starts the server on the files that an earlier release saved.
import { mkdirSync, readFileSync, writeFileSync } from "node:fs";
import { gunzipSync } from "node:zlib";
import { play } from "./server.mjs";

export async function playSavedFund(folder, scene) {
  mkdirSync("data", { mode: 0o700 });
  for (const name of ["state.0", "state.1", "state.end"]) {
    const packed = readFileSync(new URL(`${folder}/${name}.gz`, import.meta.url));
    writeFileSync(`data/${name}`, gunzipSync(packed), { mode: 0o600 });
  }
  await play(scene);
}
