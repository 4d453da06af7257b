// Puts the files that an earlier release saved where the server will open them.
import { mkdirSync, readFileSync, writeFileSync } from "node:fs";
import { gunzipSync } from "node:zlib";

export function unpack(folder) {
  mkdirSync("data", { mode: 0o700 });
  for (const name of ["state.0", "state.1", "state.end"]) {
    const packed = readFileSync(new URL(`${folder}/${name}.gz`, import.meta.url));
    writeFileSync(`data/${name}`, gunzipSync(packed), { mode: 0o600 });
  }
}
