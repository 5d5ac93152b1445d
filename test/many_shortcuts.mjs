#!/usr/bin/env node
// The page stays quick when hundreds of shortcuts are broken. So that this holds on any machine,
// times are counted in keys typed while the codes work, which take about a twentieth of a second.
import assert from "node:assert/strict";
import { withTab } from "./support/chromium.mjs";

// 47 unpinned menus of 6 services each, all advertised.
function counties() {
  const choices = [{ id: 0, kind: "menu", content: { message: { english: "Markets", swahili: "Soko" } } }];
  const shortcuts = [];
  function add(parent, kind, name, demand) {
    const content = { label: { english: name, swahili: name }, demand };
    return choices.push({ id: choices.length, parent, kind, content }) - 1;
  }

  for (let county = 1; county <= 47; county++) {
    const menu = add(0, "menu", `County ${county}`, 0);
    for (let market = 1; market <= 6; market++) {
      const name = `Market ${county}.${market}`;
      const target = add(menu, "service", name, 10 * (17 * county % 47) + 10);
      shortcuts.push({ id: target, target, code: "*384*55#", digits: [`${county}`, `${market}`], name });
    }
  }

  return { code: "*384*55#", outline: { choices, next_id: choices.length }, shortcuts };
}

function reordered(design, rank) {
  design.outline.choices.sort((a, b) => rank(a) - rank(b));
  return design;
}

const countyOf = choice => Math.ceil(choice.id / 7);
const marketsReversed = design => reordered(design, it => it.kind === "menu" ? 0 : -it.id);

// Counties 1 to 12 change places with 36 to 47, so a repair has to pin the 23 between them too.
const endsSwapped = design => reordered(design, it => [1, 0, -1][(countyOf(it) > 12) + (countyOf(it) > 35)]);

function throughMore(design) {
  for (const shortcut of design.shortcuts) shortcut.digits.unshift("98");
  return design;
}

function oneThroughMore(design) {
  design.shortcuts.push({ id: 1, target: 7 * 19 + 1, digits: ["98", "20"], name: "County 20" });
  return design;
}

// Other ways to break them, each with how many codes then work and how many can be repaired.
const breakages = [
  ["every repair is different", marketsReversed(counties()), "0 of 282", 282],
  ["repairs need many pins", endsSwapped(counties()), "138 of 282", 144],
  ["a code with More has to keep working", marketsReversed(oneThroughMore(counties())), "1 of 283", 282],
  ["so has one through the changed menu", endsSwapped(oneThroughMore(counties())), "139 of 283", 144],
  ["every code has More", marketsReversed(throughMore(counties())), "0 of 282", 282],
  ["the service code is shorter", { ...counties(), code: "*384#" }, "0 of 282", 0],
];

await withTab(async tab => {
  const show = panel => tab.click("[role=tab]", panel);
  const working = async () => (await tab.texts(".figures dd"))[3];

  async function secondsAKey(field) {
    const words = "Posters at the depots";
    await tab.click(field);
    return await tab.seconds(async () => { for (const key of words) await tab.press(key); }) / words.length;
  }

  await tab.open(counties());
  await show("Shortcuts");
  assert.equal(await working(), "282 of 282");
  const key = await secondsAKey(".advert input");
  console.log(`a key while the codes work: ${key.toFixed(3)} s`);

  function expectQuick(what, seconds, mostKeys) {
    console.log(`${what}: ${seconds.toFixed(3)} s`);
    if (seconds > mostKeys * key) {
      console.error(`Too slow: ${what} took as long as ${Math.round(seconds / key)} keys.`);
      process.exitCode = 1;
    }
  }

  async function expectAllQuick(name, workingCodes, repairs) {
    assert.equal(await working(), workingCodes);
    for (const panel of ["Journeys", "Checks", "Settings", "Shortcuts"]) {
      expectQuick(`${name}: opening ${panel}`, await tab.seconds(() => show(panel)), 20);
    }

    assert.equal((await tab.texts(".repair")).length, repairs);
    expectQuick(`${name}: a key`, await secondsAKey(".advert input"), 2);
    const forget = () => tab.click(".advert:last-of-type button", "Forget");
    expectQuick(`${name}: Forget`, await tab.seconds(forget), 20);
    if (repairs > 0) {
      expectQuick(`${name}: a repair`, await tab.seconds(() => tab.click(".repair")), 20);
      assert.equal((await tab.texts(".advert .badge"))[0], "Works");
    }
  }

  await show("Screens");
  await tab.click("button", "Put most wanted first");
  await tab.click("dialog button", "Change anyway");
  await expectAllQuick("the most wanted are first", "6 of 282", 276);

  for (const [name, design, workingCodes, repairs] of breakages) {
    await tab.open(design);
    await expectAllQuick(name, workingCodes, repairs);
  }
});
