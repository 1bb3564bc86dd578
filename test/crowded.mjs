#!/usr/bin/env node
// How long a fill takes to appear in the built page, on sheets of 2,500 strokes.
import { testOnEachSheet } from "./helpers/crowds.mjs";

testOnEachSheet("a fill appears within a second", [["Fill the area", "100%"]]);
