#!/usr/bin/env node
// The page stays quick when hundreds of shortcuts are broken. So that this holds on any machine,
// times are counted in keys typed while the codes work, which take about a twentieth of a second.
import assert from "node:assert/strict";
import { withTab } from "./support/chromium.mjs";

// 47 unpinned menus of 6 services each, all advertised.
function counties() {
  const choices = [{ id: 0, kind: "menu", content: { message: { english: "Markets", swahili: "Soko" } } }];
  const shortcuts = [];
  function add(parent, kind, name, demand) {
    const content = { label: { english: name, swahili: name }, demand };
    return choices.push({ id: choices.length, parent, kind, content }) - 1;
  }

  for (let county = 1; county <= 47; county++) {
    const menu = add(0, "menu", `County ${county}`, 0);
    for (let market = 1; market <= 6; market++) {
      const name = `Market ${county}.${market}`;
      const target = add(menu, "service", name, 10 * (17 * county % 47) + 10);
      shortcuts.push({ id: target, target, code: "*384*55#", digits: [`${county}`, `${market}`], name });
    }
  }

  return { code: "*384*55#", outline: { choices, next_id: choices.length }, shortcuts };
}

await withTab(async tab => {
  const show = panel => tab.click("[role=tab]", panel);
  const working = async () => (await tab.texts(".figures dd"))[3];

  async function secondsAKey(field) {
    const words = "Posters at the depots";
    await tab.click(field);
    return await tab.seconds(async () => { for (const key of words) await tab.press(key); }) / words.length;
  }

  await tab.open(counties());
  await show("Shortcuts");
  assert.equal(await working(), "282 of 282");
  const key = await secondsAKey(".advert input");
  console.log(`a key while the codes work: ${key.toFixed(3)} s`);

  function expectQuick(what, seconds, mostKeys) {
    console.log(`${what}: ${seconds.toFixed(3)} s`);
    assert.ok(seconds <= mostKeys * key, `${what} took as long as ${Math.round(seconds / key)} keys`);
  }

  await show("Screens");
  await tab.click("button", "Put most wanted first");
  await tab.click("dialog button", "Change anyway");
  assert.equal(await working(), "6 of 282");
  expectQuick("opening Shortcuts", await tab.seconds(() => show("Shortcuts")), 20);
  assert.equal((await tab.texts(".repair")).length, 276);
  expectQuick("a key", await secondsAKey(".advert input"), 2);
  expectQuick("Forget", await tab.seconds(() => tab.click("button", "Forget")), 20);
  await tab.click(".repair", "Repair it by pinning County 1 to 1");
  assert.match(await working(), /^\d+ of 281$/);
  assert.equal((await tab.texts(".advert .badge"))[0], "Works");
});
