// A season of 500 rows, with 120 varieties, 600 crosses and a claim on each sowing. In a second
// one, all 500 claimed rows have the same variety, which another manager corrects. Two more are
// planned by accepting a proposal, and the last has all 500 rows on one day, which is put off.
import assert from "node:assert/strict";
import { spawn } from "node:child_process";
import { randomUUID } from "node:crypto";
import { once } from "node:events";
import { mkdtempSync, rmSync } from "node:fs";
import { createServer } from "node:net";
import { tmpdir } from "node:os";
import { join } from "node:path";
import { setTimeout as sleep } from "node:timers/promises";

const folder = mkdtempSync(join(tmpdir(), "same-day-"));
const admin = { email: "admin@example.com", password: randomUUID() };
let server, origin, cookie = "", log = "";

async function freePort() {
  const probe = createServer().listen(0, "127.0.0.1");
  await once(probe, "listening");
  const { port } = probe.address();
  await new Promise(done => probe.close(done));
  return port;
}

async function start() {
  const port = await freePort();
  origin = `http://127.0.0.1:${port}`;
  const env = { PORT: port, DATA: join(folder, "data"), ADMIN_EMAIL: admin.email, ADMIN_PASSWORD: admin.password };
  server = spawn(process.argv[2], [], { env: { ...env, SMTP: "log" }, stdio: ["ignore", "ignore", "pipe"] });
  server.stderr.on("data", text => log += text);
  for (let tries = 0; tries < 300; tries++) {
    if (await fetch(`${origin}/healthz`).then(reply => reply.ok, () => false)) return;
    await sleep(100);
  }
  assert.fail("the server didn't start");
}

async function kill() {
  if (server.kill("SIGKILL")) await once(server, "exit");
}

async function call(name, args) {
  const headers = { "content-type": "application/json", "idempotency-key": randomUUID(), origin, cookie };
  const reply = await fetch(`${origin}/_calls/${name}`, { method: "POST", headers, body: JSON.stringify(args) });
  const body = await reply.text();
  assert.ok(reply.ok, `${name} got ${reply.status}: ${body}`);
  cookie = reply.headers.getSetCookie().map(line => line.split(";")[0]).join("; ") || cookie;
  return body && JSON.parse(body);
}

const inDays = days => new Date(Date.now() + days * 86_400_000).toISOString().slice(0, 10);

async function claimAll(season_id) {
  const { sowings } = await call("plans/get", { season_id });
  for (const { id, placement, stage, variety_key, flowering } of sowings) {
    await call("claims/add", { seen: { sowing: { id, placement, stage }, variety_key, flowering } });
  }
}

async function fill() {
  const details = { name: "Large", rows: 500, first_sowing: inDays(2), last_sowing: inDays(170), margin: 7 };
  const season_id = await call("seasons/add", { details });
  const varieties = [];
  for (let i = 0; i < 120; i++) {
    const details = { name: `Line ${i}`, days_to_flowering: 60 + (i * 7) % 60, flowering_days: 7 };
    varieties.push(await call("varieties/add", { season_id, details }));
  }
  for (let i = 0; i < 600; i++) {
    const partner = (i + 1 + Math.floor(i / 120)) % 120;
    await call("crosses/add", { female_id: varieties[i % 120], male_id: varieties[partner] });
  }
  for (let row = 1; row <= 500; row++) {
    const placement = { row, date: inDays(2 + (row * 13) % 160) };
    await call("sowings/add", { variety_id: varieties[row % 120], placement });
  }
  await claimAll(season_id);
  return season_id;
}

async function inviteManager() {
  const manager = { email: "mila@example.com", password: randomUUID() };
  await call("people/invite", { name: "Mila", email: manager.email, role: "manager" });
  const mailedCode = () => log.match(/http:\S*#([\w.~-]+)/)?.[1];
  for (let tries = 0; tries < 300 && !mailedCode(); tries++) await sleep(100);
  await call("reset/set_password", { code: mailedCode(), password: manager.password });
  return manager;
}

async function correctClaimedVariety() {
  const details = { name: "One line", rows: 500, first_sowing: inDays(2), last_sowing: inDays(170), margin: 7 };
  const season_id = await call("seasons/add", { details });
  const was = { name: "IR64", days_to_flowering: 85, flowering_days: 7 };
  const variety_id = await call("varieties/add", { season_id, details: was });
  for (let row = 1; row <= 500; row++) {
    const placement = { row, date: inDays(2 + row % 160) };
    await call("sowings/add", { variety_id, placement });
  }
  await claimAll(season_id);
  await call("account/sign_in", await inviteManager());
  const change = now => call("varieties/update", { id: variety_id, change: { was, now: { ...was, ...now } } });
  await assert.rejects(change({ name: "Swarna" }), /claimed by Admin\./);
  const began = performance.now();
  await change({ days_to_flowering: 90 });
  console.log(`Giving 500 notices took ${Math.round(performance.now() - began)} ms.`);
  await call("account/sign_in", admin);
  return season_id;
}

// Parents that flower so briefly take the longest search, and every row that it's allowed.
async function acceptProposal(varietyCount, crossCount, rows, limit) {
  const details = { name: "Proposed", rows, first_sowing: inDays(2), last_sowing: inDays(182), margin: 7 };
  const season_id = await call("seasons/add", { details });
  const varieties = [];
  for (let i = 0; i < varietyCount; i++) {
    const details = { name: `Line ${i}`, days_to_flowering: 40 + (i * 37) % 150, flowering_days: 1 + i % 2 };
    varieties.push(await call("varieties/add", { season_id, details }));
  }
  for (let i = 0; i < crossCount; i++) {
    const partner = (i + 1 + Math.floor(i / varietyCount)) % varietyCount;
    await call("crosses/add", { female_id: varieties[i % varietyCount], male_id: varieties[partner] });
  }
  const began = performance.now();
  const { plan, sowings } = await call("proposals/draw", { season_id, most_rows: rows });
  const took = Math.round(performance.now() - began);
  console.log(`Proposing ${sowings.length} sowings for ${crossCount} crosses took ${took} ms.`);
  assert.ok(took < limit && sowings.length > rows * 0.9);
  assert.deepEqual((await call("proposals/draw", { season_id, most_rows: rows })).sowings, sowings);

  const seen = {
    season_id,
    today: plan.today,
    season: plan.season,
    varieties: plan.varieties.map(it => [it.id, it.details]),
    crosses: plan.crosses.map(({ id, female_id, male_id }) => ({ id, female_id, male_id })),
    sowings: [],
    lost_ids: [],
  };
  const ticked = sowings.map((it, i) => ({ variety_id: it.variety_id, placement: { ...it.placement, row: i + 1 } }));
  const pressed = performance.now();
  await call("proposals/accept", { seen, ticked });
  console.log(`Accepting them took ${Math.round(performance.now() - pressed)} ms.`);
  await assert.rejects(call("proposals/accept", { seen, ticked }), /The sowings have changed/);
  return { season_id, ticked };
}

async function putOffFullDay() {
  const [day, date] = [inDays(2), inDays(9)];
  const details = { name: "Rained out", rows: 500, first_sowing: day, last_sowing: inDays(170), margin: 7 };
  const season_id = await call("seasons/add", { details });
  const variety_id = await call("varieties/add", { season_id, details: { name: "IR64", days_to_flowering: 85 } });
  for (let row = 1; row <= 500; row++) await call("sowings/add", { variety_id, placement: { row, date: day } });
  const { sowings } = await call("plans/get", { season_id });
  const seen = sowings.map(({ id, placement, stage, flowering }) => ({ sowing: { id, placement, stage }, variety_id, flowering }));
  const pressed = performance.now();
  assert.equal(await call("sowing_days/put_off", { season_id, day, seen, date }), 500);
  console.log(`Putting off 500 sowings took ${Math.round(performance.now() - pressed)} ms.`);
  await assert.rejects(call("sowing_days/put_off", { season_id, day, seen, date }), /nothing was moved/);
  return { season_id, moved: sowings.map(it => [it.id, { row: it.placement.row, date }]) };
}

try {
  await start();
  await call("account/sign_in", admin);
  const season_id = await fill();
  const corrected_id = await correctClaimedVariety();
  const accepted = [await acceptProposal(60, 150, 200, 5_000), await acceptProposal(120, 600, 500, 30_000)];
  const putOff = await putOffFullDay();
  await kill();
  await start();
  const began = performance.now();
  const plan = await call("plans/get", { season_id });
  console.log(`The plan took ${Math.round(performance.now() - began)} ms to fetch.`);
  assert.deepEqual([plan.varieties.length, plan.crosses.length, plan.sowings.length], [120, 600, 500]);
  assert.ok(plan.sowings.every(sowing => sowing.claimants.length === 1));
  const { sowings } = await call("plans/get", { season_id: corrected_id });
  assert.equal(sowings.filter(it => it.was_to_flower?.first === it.flowering.first - 5).length, 500);
  for (const { season_id, ticked } of accepted) {
    const saved = (await call("plans/get", { season_id })).sowings;
    assert.deepEqual(saved.map(({ variety_id, placement }) => ({ variety_id, placement })), ticked);
  }
  const delayed = await call("plans/get", { season_id: putOff.season_id });
  assert.deepEqual(delayed.sowings.map(it => [it.id, it.placement]), putOff.moved);
} finally {
  await kill();
  rmSync(folder, { recursive: true });
}
