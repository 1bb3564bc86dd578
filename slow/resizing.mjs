#!/usr/bin/env node
// How long a fill takes to be resized in the built page, on sheets of 2,500 strokes. This takes over a minute.
// Run it by `stet build && SITE=site/tmp/site slow/resizing.mjs`.
import { testOnEachSheet } from "../test/helpers/crowds.mjs";

testOnEachSheet("a fill appears and is resized, each within a second,", [["Fill the area", "100%"], ["Larger", "110%"]]);
