-- Everything can be dug out: nothing is inside itself or in its own way, however indirectly.
-- This is a migration, so don't edit it. Add another that replaces its functions.

-- Link i goes from tails[i] to heads[i], and they're sorted by tail. This takes away the links of
-- each thing that nothing points to, until only loops and what they lead to are left.
create function has_loop(tails bigint[], heads bigint[]) returns boolean
language plpgsql immutable strict set enable_nestloop = off set jit = off as $$
declare
  -- A thing is known by the position of its first link, or as 0 if it has none.
  leads_to int[] := array(
    select coalesce(first_link, 0)
    from unnest(heads) with ordinality as link (id, at) left join (
      select id, min(at) as first_link from unnest(tails) with ordinality as link (id, at) group by id
    ) known using (id)
    order by at);
  links_left int := cardinality(tails);
  pointers int[] := array_fill(0, array[links_left + 1], array[0]);
  free int[] := '{}';
  done int := 0;
  link int;
  head int;
begin
  foreach head in array leads_to loop
    pointers[head] := pointers[head] + 1;
  end loop;

  for at in 1..links_left loop
    if pointers[at] = 0 and tails[at] is distinct from tails[at - 1] then free := free || at; end if;
  end loop;

  while free[done + 1] is not null loop
    done := done + 1;
    link := free[done];
    while tails[link] = tails[free[done]] loop
      head := leads_to[link];
      pointers[head] := pointers[head] - 1;
      if pointers[head] = 0 and head > 0 then free := free || head; end if;
      links_left := links_left - 1;
      link := link + 1;
    end loop;
  end loop;

  return links_left > 0;
end $$;

-- Fails if a loop can be reached from any of these things, by way of containers and blockers. The
-- settings keep it to the indexes, whatever the statistics say, so it reads each link once.
create function refuse_loops(starts bigint[]) returns void
language plpgsql set search_path from current set enable_seqscan = off set jit = off as $$
begin
  if cardinality(starts) = 0 then return; end if;

  -- Two writers could each add half of a loop, so even those from outside the server take turns.
  -- It's an update, so that one whose snapshot is too old to see the other half fails too.
  update garage set id = id;

  if (
    with recursive reached (id) as (
      select unnest(starts)
      union
      select unnest(array(
        select inside from thing where thing.id = reached.id and inside is not null
        union all
        select blocker from block where blocked = reached.id))
      from reached),
    links (tail, head) as (
      select id, unnest(array(
        select inside from thing where thing.id = reached.id and inside is not null
        union all
        select blocker from block where blocked = reached.id))
      from reached)
    select has_loop(array_agg(tail order by tail, head), array_agg(head order by tail, head))
    from links
  ) then
    -- A route that gets here has a bug, so this isn't a constraint's error, which would be a 400.
    raise 'no_loops: something would be inside itself or in its own way';
  end if;
end $$;

-- A new loop has to pass through a new link, so only those are followed.
create function check_new_links() returns trigger
language plpgsql set search_path from current as $$
begin
  if tg_table_name = 'block' then
    perform refuse_loops(array(select blocker from new_rows));
  elsif tg_op = 'UPDATE' then
    perform refuse_loops(array(
      select id from (select id, inside from new_rows except select id, inside from old_rows) moved));
  else
    -- No older thing is inside a new one.
    perform refuse_loops(array(select inside from new_rows intersect select id from new_rows));
  end if;
  return null;
end $$;

create trigger no_loops_on_insert after insert on thing
  referencing new table as new_rows for each statement execute function check_new_links();
create trigger no_loops_on_update after update on thing
  referencing old table as old_rows new table as new_rows
  for each statement execute function check_new_links();
create trigger no_loops_on_insert after insert on block
  referencing new table as new_rows for each statement execute function check_new_links();
create trigger no_loops_on_update after update on block
  referencing new table as new_rows for each statement execute function check_new_links();

select refuse_loops(array(select id from thing));
